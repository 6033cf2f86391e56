// How far a sitting has got with its sheets, or with its strips. Each is known by its index, and
// one past the last is the preview of the next.

// `is_circling` is true while she's still drawing on the latest.
pub data Progress { sent: Size, is_circling: Bool, can_send: Bool }

// Before anything is sent, this is the preview.
pub fn Progress.latest(self) -> Size { max(@sent - 1, 0) }

// How many she has finished with.
pub fn Progress.judged(self) -> Size {
  if @is_circling { @latest() } else { @sent }
}

pub fn Progress.is_being_judged(self, index: Int) -> Bool { @judged() <= index < @sent }

// Each one that can be looked at. There's a preview only while another can be sent.
pub fn Progress.indexes(self) -> List<Int> {
  List.filled_by(@sent + (if @can_send { 1 } else { 0 }), i => i)
}
