// All that was read from a file.
import ./rows { Rows }

// `stamps` has each row's time as the file gives it. `pulse` has each row's timing pulse, or is
// empty if no column was read for it.
pub data Recording { rows: Rows, stamps: List<F64>, pulse: List<F64> = [] }

pub fn Recording.has_same_rows(self, other: Recording) -> Bool {
  @stamps == other.stamps and @rows.currents == other.rows.currents and @pulse == other.pulse
}
