// Approximate simulations of the common kinds of color blindness, from Machado, Oliveira and
// Fernandes, "A Physiologically-based Model for Simulation of Color Vision Deficiency" (2009).
import ./rgb { Rgb }

pub table Vision | label: Str    | description: Str {
  typical        | "typical"     | "typical vision"
  deuteranomaly  | "green-weak"  | "green-weak (deuteranomaly)"
  deuteranopia   | "green-blind" | "green-blind (deuteranopia)"
  protanomaly    | "red-weak"    | "red-weak (protanomaly)"
  protanopia     | "red-blind"   | "red-blind (protanopia)"
  tritanopia     | "blue-blind"  | "blue-blind (tritanopia)"
}

// Returns the vision that's this many places further round the cycle.
pub fn Vision.turned(self, places: Int) -> Vision {
  Vision.all[(Int(self) + places).floor_mod(Vision.all.size)]
}

// Returns the color that shows a typical eye what this vision makes of `color`.
pub fn Vision.sees(self, color: Rgb) -> Rgb {
  match self {
    :typical => color
    :deuteranomaly => transform(green_weak, color)
    :deuteranopia => transform(green_blind, color)
    :protanomaly => transform(red_weak, color)
    :protanopia => transform(red_blind, color)
    :tritanopia => transform(blue_blind, color)
  }
}

type Matrix = [[F64; 3]; 3]

// The matrices work on light, and not on sRGB's levels.
fn transform(matrix: Matrix, color: Rgb) -> Rgb {
  (red, green, blue) = color.light()
  Rgb.from_light(
    matrix[0][0] * red + matrix[0][1] * green + matrix[0][2] * blue,
    matrix[1][0] * red + matrix[1][1] * green + matrix[1][2] * blue,
    matrix[2][0] * red + matrix[2][1] * green + matrix[2][2] * blue,
  )
}

// The weak kinds are the paper's severity 0.6, and the blind kinds its severity 1.0.
const green_weak: Matrix = [
  [0.498864, 0.674741, -0.173604],
  [0.205199, 0.754872, 0.039929],
  [-0.011131, 0.030969, 0.980162],
]

const green_blind: Matrix = [
  [0.367322, 0.860646, -0.227968],
  [0.280085, 0.672501, 0.047413],
  [-0.011820, 0.042940, 0.968881],
]

const red_weak: Matrix = [
  [0.385450, 0.769005, -0.154455],
  [0.100526, 0.829802, 0.069673],
  [-0.007442, -0.022190, 1.029632],
]

const red_blind: Matrix = [
  [0.152286, 1.052583, -0.204868],
  [0.114503, 0.786281, 0.099216],
  [-0.003882, -0.048116, 1.051998],
]

const blue_blind: Matrix = [
  [1.255528, -0.076749, -0.178779],
  [-0.078411, 0.930809, 0.147602],
  [0.004733, 0.691367, 0.303900],
]
