// What the browser keeps between visits.
import storage
import widgets/toasts
import ./inquiry { Inquiry }
import ./progress { CaseNumber, Progress }
import ./rehearsal { Rehearsal }
import ./salvage

live slot = storage.slot(
  "musical-chairs",
  Progress {},
  from_text: salvage.read_save,
  on.outside_change: report_damage(),
)

pub live so_far = @slot.value

// Files start in the order of their imports, so this comes before the game can save anything.
task check_save {
  restart on @slot.is_unreadable

  report_damage()
}

// This runs until the notice is dismissed, so there's never a second beside it.
action report_damage() {
  skip if running

  if not (@slot.is_unreadable or @so_far.was_damaged) { return }
  notice = "Some saved progress couldn’t be read."
  _ = await toasts.show_with_button(notice, "OK", kind: :warning, duration: 0s)
}

pub fn note_opened(number: CaseNumber) { @slot.change(it => it.latest = number) }

pub fn record(number: CaseNumber, inquiry: Inquiry) {
  @slot.change(it => it.record(number, inquiry.moves(), inquiry.stars()))
}

pub fn start_over(number: CaseNumber) { @slot.change(it => it.start_over(number)) }

pub fn keep_steps(number: CaseNumber, steps: rehearsal.Steps) {
  @slot.change(it => it.keep_steps(number, steps))
}

pub fn play_out(number: CaseNumber, rehearsal: Rehearsal) {
  @slot.change(it => it.play_out(number, rehearsal))
}
