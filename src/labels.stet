// What each slot is called in a report. Nothing else turns a slot into a cylinder's number.
import ./analysis { Timing }
import ./firing_order { FiringOrder }
import ./pairs { partner }
import ./pulse { Spark }

// A position is only a place in the cycle, counted from wherever the analysis began.
pub type Label = cylinder(Int) | either(Int, Int) | position(Size)

pub fn label_of(slot: Size, order: FiringOrder, timing: Timing, spark: Spark) -> Label {
  require slot < order.size()
  claim (result is :cylinder(_)) == (timing == :timed and spark == :once)
  claim (result is :either(_, _)) == (timing == :timed and spark == :wasted)
  claim if result is :cylinder(number) { number == order.cylinders[slot] }

  if timing != :timed { return :position(slot) }

  match spark {
    :once => :cylinder(order.cylinders[slot])
    :wasted => :either(order.cylinders[slot], order.cylinders[partner(slot, order.size())])
  }
}

// Positions get letters, so that nobody takes one for a cylinder's number. After Z comes AA.
pub fn letters(position: Size) -> Text {
  claim result.size > 0 and result.bytes.all(byte => 'A' <= byte <= 'Z')

  last = "ABCDEFGHIJKLMNOPQRSTUVWXYZ".char_list()[position % 26]
  if position < 26 { "{last}" } else { "{letters(position / 26 - 1)}{last}" }
}

// Whether a report may call a slot by this name.
pub spec fn is_name_of(
  name: Str,
  slot: Size,
  order: FiringOrder,
  timing: Timing,
  spark: Spark,
) -> Bool {
  count = order.cylinders.size
  if timing != :timed {
    name == "Hump {letters(slot)}"
  } else if spark == :once {
    order.cylinders.get(slot) is some(number) and name == "Cylinder {number}"
  } else {
    order.cylinders.get(slot) is some(number)
      and order.cylinders.get((slot + count / 2) % count) is some(other)
      and name == "Cylinder {number} or {other}"
  }
}

pub fn Label.name(self) -> Text {
  match self {
    :cylinder(number) => "Cylinder {number}"
    :either(number, other) => "Cylinder {number} or {other}"
    :position(position) => "Hump {letters(position)}"
  }
}

// What a sentence calls a slot's cylinder and its partner together.
pub fn pair_name(slot: Size, order: FiringOrder) -> Text {
  claim if 2 * slot < order.cylinders.size {
    result
      == "Cylinders {order.cylinders[slot]} and {order.cylinders[slot + order.cylinders.size / 2]}"
  }

  "Cylinders {order.cylinders[slot]} and {order.cylinders[partner(slot, order.size())]}"
}

expect label_of(2, FiringOrder.parse("4213"), :timed, :once).name() == "Cylinder 4"
expect label_of(2, FiringOrder.parse("4213"), :timed, :wasted).name() == "Cylinder 4 or 1"
expect label_of(2, FiringOrder.parse("4213"), :between_humps, :once).name() == "Hump C"
expect [25, 26, 52].map(position => letters(position)) == ["Z", "AA", "BA"]
