// Why a recording can't be judged, and what to do about it.
import ./cycle { Flaw, left_out_text }
import ./pulse { Spark }
import ./steps
import ./verdict { min_cycles }

pub type Refusal =
  | rows_too_far_apart(interval: F64)
  | not_cranking
  | clipped
  | no_regular_humps
  | humps_do_not_fit(humps_per_pulse: F64)
  | wasted_spark
  | too_few_cycles(used: Size, left_out: List<Flaw>)
  | too_fast(rpm: F64)
  | too_few_steps(spanned: F64)

// No starter turns an engine faster. A report rounds its speed, so up to half an rpm more passes.
pub const fastest_rpm = 600.0

// What's wrong, with any remedy that doesn't depend on the firing order or the spark.
fn reason(refusal: Refusal, cylinders: Size, spark: Spark) -> Text {
  match refusal {
    :rows_too_far_apart(interval) =>
      "the rows are {interval.to_fixed(3)} s apart, which is too far to follow the "
        + "humps. Record faster or, if the times are in milliseconds, put (ms) in their heading."
    :not_cranking => "found no steady cranking. Crank for at least five seconds."
    :clipped =>
      "the current is stuck at its highest reading, so the humps are cut off. Use a higher "
        + "range on the clamp or the logger."
    :no_regular_humps => "found no steady timing pulse, and no regular humps in the current."
    :humps_do_not_fit(count) =>
      "the humps don't fall into {cylinders} even slots, and there are about {count.to_fixed(0)} "
        + "from one pulse to the next{if spark == :wasted { " but one" } else { "" }}."
    :wasted_spark if spark == :wasted => "only every second slot has a hump."
    :wasted_spark => "only every second slot has a hump, as with a wasted spark."
    :too_few_cycles(
      used, left_out,
    ) => "found {used.with_noun("usable cycle", "usable cycles")}, and {min_cycles} are needed."
      + left_out_text(left_out)
      + if left_out.size > used { "" } else { " Crank for longer." }
    :too_fast(rpm) =>
      "the timing pulse gives {rpm.to_fixed(0)} rpm, and cranking is never over {fastest_rpm}. "
        + "Check that the pickup sees only one plug's lead."
    :too_few_steps(spanned) =>
      "the current is read in steps that are too coarse: a usual cycle spans {spanned.floor()}, "
        + "and {steps.needed(cylinders)} are needed. Use a lower range on the clamp or the logger."
  }
}

const check_option =
  "Check the firing order, and --wasted-spark, which is for a pulse that comes twice in each cycle."

// A wasted spark halves the count, except that noise adds peaks to a twin's long, flat troughs.
fn could_be_halved(humps_per_pulse: F64, cylinders: Size) -> Bool {
  cylinders <= 2 or humps_per_pulse <= F64(cylinders.ceil_div(2))
}

// What to check, if the cause could be a wasted spark, its option or the firing order.
fn spark_advice(refusal: Refusal, cylinders: Size, spark: Spark) -> Text? {
  remedy = if cylinders % 2 == 0 { "add --wasted-spark" } else { "use --pulse none" }
  match refusal {
    // If the option is wrong, each cycle that's counted is really two, so there are few of them.
    :humps_do_not_fit(_) | :wasted_spark | :too_few_cycles(_, _) if spark == :wasted => check_option
    :humps_do_not_fit(count) if could_be_halved(count, cylinders) =>
      "Check the firing order. If the engine has a wasted spark, {remedy}."
    :humps_do_not_fit(_) => "Check the firing order."
    :wasted_spark => "If the engine has one, {remedy}. If not, check the firing order's length."
    :too_few_cycles(used, left_out) if left_out.size > used =>
      "Check the firing order, and that the pulse comes once in each cycle."
    else => none
  }
}

pub fn explain(refusal: Refusal, cylinders: Size, spark: Spark = :once) -> Text {
  why = reason(refusal, cylinders, spark)
  if spark_advice(refusal, cylinders, spark) is some(advice) { "{why} {advice}" } else { why }
}
