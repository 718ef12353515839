// What a planner writes to standard error.
import file_details

// For each session, so that a planner that's stuck in a loop can't fill the ledger's disk.
const max_bytes = 1 << 20

const private_mode = 0o600

// One session's part of a planner's log.
pub type PlannerLog { file: Path, room: Size = max_bytes, pub readonly is_cut: Bool = false }

// Creates the file if it's missing.
pub fn PlannerLog.open(file: Path) -> PlannerLog {
  claim if succeeds { result.room == 1_048_576 and not result.is_cut }
  claim before file_details.append(_, added, _) { added.is_empty() }

  file_details.append(file, [], private_mode)
  PlannerLog { file }
}

// Adds as many of the bytes as there's room for.
pub fn PlannerLog.add(edit self, bytes: [u8]) {
  spec fitting = min(bytes.size, old @room)
  claim @room == old @room - fitting and @is_cut == (old @is_cut or fitting < bytes.size)
  claim file_details.append.calls.size == if fitting > 0 { 1 } else { 0 }
  claim before file_details.append(_, added, _) { added == bytes[..fitting] }

  kept = bytes.first_items(@room)
  @room -= kept.size
  if kept.size < bytes.size { @is_cut = true }
  if kept.is_empty() { return }

  // Failing here would end every garage's session, and lose the answers that were just read.
  file_details.append(@file, kept, private_mode) catch _ {}
}
