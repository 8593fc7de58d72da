// What a cut does to one harmonic. cut.stet says what makes it small or large.

part of harmonic

// A cut keeps the stage, with any trial, and the response, the best outcome and the worsenings.
pub spec fn keeps_learning(before: Harmonic, after: Harmonic) -> Bool {
  identical(after.stage, before.stage)
    and identical(after.response, before.response)
    and identical(after.best, before.best)
    and after.judge.watch.strikes == before.judge.watch.strikes
}

pub fn Harmonic.cut_frozen(edit self, room: F64) {
  if @stage is :frozen { @correction = @correction.capped(room) }
}

pub fn Harmonic.give_way(edit self, factor: F64, room: F64) {
  if @stage is :cancelling { @correction = @correction.scaled(factor).capped(room) }
}

pub fn Harmonic.note_large_cut(edit self) {
  if @stage is not :cancelling { return }

  @runs.end_above(@correction.size())
  @judge.note_large_cut()
}

// Small cuts can come without end, so unlike a large one, they mustn't excuse whatever the error
// does next.
pub fn Harmonic.note_small_cut(edit self) {
  @runs.end_above(@correction.size())
  @had_small_cut = true
}
