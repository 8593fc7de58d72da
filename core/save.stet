// What a canceller has learned, and the line of text that holds it.

import crc
import json { Json }
import ./harmonic { Harmonic, Memory }
import ./mark { Mark, Place }
import ./speeds { Span }

const title = "onceperturn"
const version = 1

pub data Save {
  // Where the mark is, from the same zero as the timings.
  mark: Place?,
  // Whether that's an earlier zero than the canceller's own, since it was still waiting for the
  // mark.
  awaits_mark: Bool = false,
  bands: List<SavedBand>,
}

pub Save is Json { is_saved = true }

pub data SavedBand { speeds: Span, harmonics: List<SavedHarmonic> }
pub data SavedHarmonic { order: Int, memory: Memory }

// What has become of the encoder's zero since a save.
pub type Zero =
  | kept    // Each place on the shaft has the same angle as before, as with an absolute encoder.
  | marked  // It has moved, and the index mark will show how far.
  | lost    // It has moved, and nothing will show how far.

// Why a text can't be restored.
pub type InvalidSave =
  | damaged  // It was cut short or changed, or it isn't a save at all.
  | unknown_version(u64)
  | no_mark  // It's sound, but its timings can only be placed by a mark, and it has none.

InvalidSave is Shown {
  fn text(self) -> Text {
    match self {
      :damaged => "the saved text is cut short or damaged"
      :unknown_version(found) => "the saved text has version {found}, and only {version} is known"
      :no_mark => "the saved text has no mark to place its timings by"
    }
  }
}

// The title, the version, a checksum of the JSON, and the JSON, with a space between each.
pub fn Save.line(self) -> Text { sealed(json.encode(self)) }

fn sealed(body: Str) -> Text { "{title} {version} {crc.crc32(0, body).hex(8)} {body}" }

pub fn Save.read(text: Str) -> Save fails InvalidSave {
  // A line that's read back from a file may still have its line break.
  line = text.trim_end()
  (number, rest) = (line.strip_prefix("{title} ") else fail InvalidSave.damaged).cut(' ')

  // Another version may lay out the rest in another way.
  if number.to_u64() is some(found) and found != version { fail InvalidSave.unknown_version(found) }

  body = rest?.cut(' ').1 else fail InvalidSave.damaged
  if line != sealed(body) { fail InvalidSave.damaged }

  save = json.decode_saved<Save>(body) catch _ { fail InvalidSave.damaged }
  if not save.is_sound() { fail InvalidSave.damaged }

  save
}

fn Save.is_sound(self) -> Bool {
  @bands.all(band => band.harmonics.all(harmonic => harmonic.memory.is_sound()))
}

// What was saved of each of these harmonics, in the band with just these speeds. Any other is new.
pub fn Save.recall(self, speeds: Span, orders: [Int], zero: Zero) -> List<Harmonic> {
  claim result.size == orders.size

  band = @bands.first_where(band => band.speeds == speeds)
  orders.map(order => {
    saved = band?.harmonics.first_where(saved => saved.order == order) else return Harmonic.new()
    if zero is :lost { saved.memory.recall_without_timings() } else { saved.memory.recall() }
  })
}

// What a restored canceller knows of the mark.
pub fn Save.mark_for(self, zero: Zero) -> Mark fails InvalidSave {
  if zero is :lost { return :unknown }
  if zero is :marked or @awaits_mark { return :awaited(@mark else fail InvalidSave.no_mark) }

  if @mark is some(place) { :carried(place) } else { :unknown }
}
