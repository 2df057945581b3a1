// The folder that holds the hotel's exports. What we write there is named after the day, so that
// the same folder can serve every night.
import io
import json { Json }
import time
import ./audit { Audit, Decision }
import ./clock { Cutoff }
import ./documents
import ./exports { Exports }

pub data Folder { path: Path, date: time.Date }

const three_in_the_morning = time.TimeOfDay { hour: 3, minute: 0, second: 0, ms: 0 }

// The cutoff chooses the day's records, so the decisions only make sense with it.
pub data Progress {
  decisions: List<Decision>,
  is_closed: Bool,
  cutoff: Cutoff = three_in_the_morning,
}

Progress is Json { is_saved = true }

pub fn Folder.read_exports(self) -> Exports {
  Exports {
    bookings: io.read_text("{@path}/bookings.csv"),
    housekeeping: io.read_text("{@path}/housekeeping.csv"),
    charges: io.read_text("{@path}/charges.csv"),
  }
}

pub fn Folder.progress_file(self) -> Path { "{@path}/{@date}-audit.json" }

pub fn Folder.corrections_file(self) -> Path { "{@path}/{@date}-corrections.csv" }

pub fn Folder.handover_file(self) -> Path { "{@path}/{@date}-handover.txt" }

pub fn Folder.read_progress(self) -> Progress {
  saved = io.read(@progress_file()) catch io.Error { reason: :missing, .. } {
    return Progress { decisions: [], is_closed: false }
  }

  json.decode_saved<Progress>(saved)
}

pub fn Folder.save(self, decisions: [Decision], cutoff: Cutoff) {
  claim never uses files except [io.save]
  claim before io.save(path, _, _) { path == @progress_file() }
  claim if succeeds {
    any io.save(_, saved, _) returned _ {
      saved == json.encode(Progress { decisions, is_closed: false, cutoff }).bytes
    }
  }

  io.save(@progress_file(), json.encode(Progress { decisions, is_closed: false, cutoff }))
}

pub fn Folder.close(self, night: Audit, left_out: Int) {
  // The day closes only when every mismatch is explained, answered or handed over.
  proved require night.is_settled()

  claim never uses files except [io.save]
  claim before io.save(path, _, _) {
    path == @corrections_file() or path == @handover_file() or path == @progress_file()
  }

  claim if succeeds {
    any io.save(path, saved, _) returned _ {
      path == @corrections_file() and saved == documents.correction_list(night).bytes
    }
  }

  io.save(@corrections_file(), documents.correction_list(night))
  io.save(@handover_file(), documents.handover(night, left_out))

  // This comes last, so that a closed day always has its documents.
  closed = Progress {
    decisions: night.decisions,
    is_closed: true,
    cutoff: night.day.hours.cutoff(),
  }

  io.save(@progress_file(), json.encode(closed))
}
