// What each slot is called in a report. Nothing else turns a slot into a cylinder's number.
import ./analysis { Timing }
import ./firing_order { FiringOrder }

// A position is only a place in the cycle, counted from wherever the analysis began.
pub type Label = cylinder(Int) | position(Size)

pub fn label_of(slot: Size, order: FiringOrder, timing: Timing) -> Label {
  require slot < order.size()
  claim (result is :cylinder(_)) == (timing == :timed)
  claim if result is :cylinder(number) { number == order.cylinders[slot] }

  if timing == :timed { :cylinder(order.cylinders[slot]) } else { :position(slot) }
}

// Positions get letters, so that nobody takes one for a cylinder's number. After Z comes AA.
pub fn letters(position: Size) -> Text {
  claim result.size > 0 and result.bytes.all(byte => 'A' <= byte <= 'Z')

  last = "ABCDEFGHIJKLMNOPQRSTUVWXYZ".char_list()[position % 26]
  if position < 26 { "{last}" } else { "{letters(position / 26 - 1)}{last}" }
}

// Whether a report may call a slot by this name.
pub spec fn is_name_of(name: Str, slot: Size, order: FiringOrder, timing: Timing) -> Bool {
  if timing == :timed {
    order.cylinders.get(slot) is some(number) and name == "Cylinder {number}"
  } else {
    name == "Hump {letters(slot)}"
  }
}

pub fn Label.name(self) -> Text {
  match self {
    :cylinder(number) => "Cylinder {number}"
    :position(position) => "Hump {letters(position)}"
  }
}

expect label_of(2, FiringOrder.parse("4213"), :timed).name() == "Cylinder 4"
expect label_of(2, FiringOrder.parse("4213"), :between_humps).name() == "Hump C"
expect [25, 26, 52].map(position => letters(position)) == ["Z", "AA", "BA"]
