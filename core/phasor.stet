// The size and timing of one harmonic, as a complex number. For harmonic k, it stands for the wave
// size * cos(k * angle + phase).
pub data Phasor { re: F64, im: F64 }

pub const zero = Phasor { re: 0.0, im: 0.0 }

pub fn Phasor.polar(size: F64, phase: F64) -> Phasor {
  Phasor { re: size * phase.cos(), im: size * phase.sin() }
}

// The wave's peak.
pub fn Phasor.size(self) -> F64 { @re.hypot(@im) }

// In radians, from -pi to pi.
pub fn Phasor.phase(self) -> F64 { @im.atan2(@re) }

pub fn Phasor.plus(self, other: Phasor) -> Phasor {
  Phasor { re: @re + other.re, im: @im + other.im }
}

pub fn Phasor.minus(self, other: Phasor) -> Phasor {
  Phasor { re: @re - other.re, im: @im - other.im }
}

pub fn Phasor.scaled(self, factor: F64) -> Phasor { Phasor { re: @re * factor, im: @im * factor } }

// Keeps the phase, and shrinks the size to `most` if it's larger.
pub fn Phasor.capped(self, most: F64) -> Phasor {
  claim @size() > most or identical(result, self)
  claim if not (most < 0.0) { not (result.size() > most) }

  size = @size()
  if not (size > most) { return self }

  // Aiming just short allows for rounding. That only fails for a size so tiny that it has lost
  // digits.
  cut = @scaled(most / size * (1.0 - 4.0 * F64.epsilon()))
  if cut.size() > most { zero } else { cut }
}

pub fn Phasor.times(self, other: Phasor) -> Phasor {
  Phasor { re: @re * other.re - @im * other.im, im: @re * other.im + @im * other.re }
}

// Goes by size and phase, so that no square can overflow or underflow on the way.
pub fn Phasor.over(self, other: Phasor) -> Phasor {
  Phasor.polar(@size() / other.size(), @phase() - other.phase())
}

pub fn Phasor.dot(self, other: Phasor) -> F64 { @re * other.re + @im * other.im }

// One sine and cosine then serve every harmonic of an angle.
pub fn Phasor.power(self, exponent: Int) -> Phasor {
  require exponent >= 0

  var product = Phasor { re: 1.0, im: 0.0 }, square = self, left = exponent
  while left > 0 {
    decreases left

    if left % 2 == 1 { product = product.times(square) }
    square = square.times(square)
    left /= 2
  }

  product
}
