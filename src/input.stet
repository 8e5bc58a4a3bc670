// How input is refused, whether it's a job, an order or the command line.
import json { Json }
import scan

pub data InvalidInput { message: Text }

// Reads JSON with no unknown fields, and says where any mistake is.
pub fn parse_strictly<T: Json + Owned>(text: Str) -> T {
  json.decode_strict<T>(text) catch e {
    line = e.offset.map(offset => "line {scan.position(text, offset).line}: ") else ""
    field = if e.path.is_empty() { "" } else { "{e.path}: " }
    fail InvalidInput { message: "{line}{field}{e.reason}" }
  }
}
