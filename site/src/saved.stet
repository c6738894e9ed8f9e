// What the browser keeps between visits.
import storage
import ./inquiry { Inquiry }
import ./progress { CaseNumber, Progress }
import ./salvage

live slot = storage.slot("musical-chairs", Progress {}, from_text: salvage.read_save)

pub live so_far = @slot.value

pub fn note_opened(number: CaseNumber) { @slot.change(it => it.latest = number) }

pub fn record(number: CaseNumber, inquiry: Inquiry) {
  @slot.change(it => it.record(number, inquiry.moves(), inquiry.stars()))
}

pub fn start_over(number: CaseNumber) { @slot.change(it => it.start_over(number)) }
