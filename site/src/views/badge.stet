import ../rules/contents { Entry }

// These are OKLCH hues. They keep clear of red, which only ever means a gap.
const hues = [255, 160, 75, 305, 205, 120, 280, 100]

pub fn hue_of(entry: Entry) -> Int { hues[(entry.leaf else 0) % hues.size] }

// A case's number. One that isn't split has the color of its integers on the map.
pub view Badge(entry: Entry) {
  <span
    class="case-number"
    class.tinted={entry.leaf is not none and entry.status != :impossible}
    class.solid={entry.status == :marked}
    style.--hue={hue_of(entry)}
  >
    {entry.number}
  </span>
}
