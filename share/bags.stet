// What's known about a bag from across the hall. Two reports can only match if all of it agrees.
import time
import ./flights { FlightNumber }

pub table Color | label: Str       | paint: Literal {
  black         | "Black"          | "#2b2e35"
  gray          | "Gray or silver" | "#9aa1ab"
  white         | "White"          | "#f1efe9"
  brown         | "Brown or tan"   | "#94653d"
  red           | "Red"            | "#cf3b35"
  orange        | "Orange"         | "#ec8428"
  yellow        | "Yellow"         | "#f0c634"
  green         | "Green"          | "#3b8a58"
  blue          | "Blue"           | "#2f62b8"
  purple        | "Purple"         | "#7c4bb0"
  pink          | "Pink"           | "#ee8db4"
  patterned     | "Patterned"      | "#3fa7a3"
}

pub table BagSize | label: Str | hint: Str {
  small           | "Small"    | "Fits in the cabin"
  medium          | "Medium"   | "Up to your thigh"
  large           | "Large"    | "Hip high or more"
}

// The same number flies every day, so a flight is its number and the day that it landed.
pub data Bag { flight: FlightNumber, landed: time.Date, color: Color, size: BagSize }

pub fn Bag.title(self) -> Text { "{@size.label} {@color.label.lower_ascii()} bag" }

// A traveler has either lost a bag, or is holding one that isn't theirs.
pub type Side = lost | held
