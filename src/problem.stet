// What the operator asks, in SI units and degrees Celsius, and which targets can be reached.

pub type Positive = F64 where it > 0.0 and it.is_finite(), "has to be above 0"

pub type Celsius = F64
  where it >= -273.15 and it.is_finite(), "can't be below absolute zero, -273.15 °C"

// The step of a chart or of a timer.
pub type Minutes = Int where it >= 1, "has to be 1 minute or more"

pub data Problem {
  radius: Positive,
  conductivity: Positive,
  diffusivity: Positive,
  transfer_coefficient: Positive,
  start: Celsius,
  air: Celsius,
  target: Celsius,
}

// Which way the operator means the fruit's temperature to go.
pub type Direction = cooling | warming

// Whether the air would take the fruit the other way. Air at the fruit's temperature doesn't.
pub fn Problem.goes_against(self, direction: Direction) -> Bool {
  match direction {
    :cooling => @air > @start
    :warming => @air < @start
  }
}

pub type Rejection =
  | nothing_changes  // The fruit starts at the air temperature.
  | target_is_air
  | beyond_air
  | behind_start

// Why the center never reaches the target, or none if it does. The air may be colder or warmer.
pub fn Problem.rejection(self) -> Rejection? {
  claim (result is none) == (@air < @target <= @start or @start <= @target < @air)

  // Each reason is true when it's given.
  claim if result is some(reason) {
    match reason {
      :nothing_changes => @start == @air
      :target_is_air => @target == @air
      :beyond_air => @target < @air < @start or @start < @air < @target
      :behind_start => @air < @start < @target or @target < @start < @air
    }
  }

  if @start == @air { return :nothing_changes }
  if @target == @air { return :target_is_air }
  if min(@start, @air) <= @target <= max(@start, @air) { return none }
  if (@target < @air) == (@air < @start) { :beyond_air } else { :behind_start }
}
