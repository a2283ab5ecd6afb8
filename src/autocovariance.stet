// Autocovariances by the fast Fourier transform. Summing each lag directly takes quadratic time on
// the chains that mix worst, since those need every lag.
import math { tau }

// The mean of the series' autocovariances at each lag, each divided by the whole length. Every
// series has this length, and a mean of 0.
pub fn mean_autocovariance(all_series: [List<F64>], length: Size) -> List<F64> {
  require every series in all_series { series.size == length }

  // Padding to twice the length keeps the end of a series from wrapping around to its start.
  var size = 1
  while size < 2 * length { size *= 2 }
  roots = List.filled_by(size / 2, k => Complex.at_angle(-tau * F64(k) / F64(size)))

  var power = List.filled(size, Complex {}), spectrum = List.filled(size, Complex {})
  for series in all_series {
    spectrum.fill(Complex {})
    for i, value in series { spectrum[i].re = value }
    transform(edit spectrum, roots)
    for i, z in spectrum { power[i].re += z.re * z.re + z.im * z.im }
  }

  // The power is real and symmetric, so its inverse transform is its transform over the size.
  transform(edit power, roots)
  divisor = F64(size) * F64(length) * F64(all_series.size)
  power[..length].map(z => z.re / divisor)
}

data Complex { re: F64 = 0, im: F64 = 0 }

fn Complex.at_angle(angle: F64) -> Complex { Complex { re: angle.cos(), im: angle.sin() } }

// The radix-2 Cooley-Tukey transform, in place. The size is a power of two.
fn transform(edit values: [Complex], roots: [Complex]) {
  size = values.size
  var mirror = 0  // This is i with its bits reversed.
  for i in 1..size {
    var bit = size / 2
    while bit > 0 and mirror >= bit {
      mirror -= bit
      bit /= 2
    }

    mirror += bit
    if i < mirror { values.swap(i, mirror) }
  }

  var half = 1
  while half < size {
    stride = size / (2 * half)
    for block in 0..stride {
      start = block * 2 * half
      for k in 0..half {
        (a, b, root) = (values[start + k], values[start + half + k], roots[k * stride])
        (re, im) = (b.re * root.re - b.im * root.im, b.re * root.im + b.im * root.re)
        values[start + k] = Complex { re: a.re + re, im: a.im + im }
        values[start + half + k] = Complex { re: a.re - re, im: a.im - im }
      }
    }

    half *= 2
  }
}
