// Words the refusal of a site file that can't be decoded.
import json

// Returns the problem's place in the file, and what's wrong there.
pub fn describe(problem: json.Error, source: [u8]) -> Text {
  if problem.cause == :invalid
      and takes_whole_number(problem.path)
      and problem.offset is some(at)
      and has_point_or_exponent(source[at..]) {
    return "{problem.path}: must be a whole number in digits alone, with no point or exponent"
  }

  if problem.path.is_empty() { "{problem.reason}" } else { "{problem.path}: {problem.reason}" }
}

// A path is like antennas[0].receivers[1].low_hz, with any escapes that the file's names have.
fn takes_whole_number(path: Str) -> Bool {
  unescaped = json.unquote("\"{path}\"") else return false
  match unescaped.split('.').map(step => step.cut('[').0) {
    ["max_order"] => true
    ["antennas", "transmitters", "frequency_hz"] => true
    ["antennas", "receivers", "low_hz" | "high_hz"] => true
    else => false
  }
}

const sign_and_digits = ascii_set("-0123456789")

// Whether `source` starts with a JSON number that has either.
fn has_point_or_exponent(source: [u8]) -> Bool {
  source.get(source.skip(0, sign_and_digits)) is some('.' | 'e' | 'E')
}
