// The trials so far, and the text that they leave. This is the only module that cuts the text.
import sha256
import ./document { Document, Span, keeps_protected, restores, without }

// A trial that's skipped has `skipped` in the place of a verdict, and its candidate isn't judged.
pub table Verdict   | words: Str {
  same_crash        | "same crash"
  different_failure | "different failure"
  pass              | "pass"
  skipped           | "skipped"
}

// A candidate is known by its contents, since different cuts can leave the same text. It's hashed,
// so that a thousand trials of a large file don't hold a thousand copies of it.
pub data Fingerprint { sha256: [u8; 32] }

// `cut` is a span of the text as it was at this trial, and `piece` is what it held. A verdict is
// flagged if its candidate's file had been changed, so that the tester may have run another text.
pub data Trial {
  cut: Span,
  piece: List<u8>,
  candidate: Fingerprint,
  verdict: Verdict,
  is_flagged: Bool,
}

// Which skipped candidates a search passes over, as it does those that have a verdict.
pub type Skips =
  | no_skips
  | all_skips
  | skips_since(Size)  // those at this place among the trials, or later

fn Skips.has(self, place: Size) -> Bool {
  match self {
    :no_skips => false
    :all_skips => true
    :skips_since(first) => place >= first
  }
}

pub type History {
  pub readonly original: List<u8>,
  pub readonly text: Document,
  pub readonly trials: List<Trial> = [],
}
  // The text is the original, less just the cuts that brought the same crash back.
  claim @text.bytes == text_after(@original, @trials)
  claim is_true_record(@original, @trials)

  // No candidate has two verdicts. It has another trial only after a skip.
  claim every later in 0..@trials.size {
    every earlier in 0..later {
      @trials[earlier].candidate != @trials[later].candidate or @trials[earlier].verdict is :skipped
    }
  }

  // Only the tester changes what's protected.
  claim every method except [set_protected] {
    @text.protected_bytes() == (old @text).protected_bytes()
  }

pub spec fn text_after(original: [u8], trials: [Trial]) -> [u8] {
  last = trials.last() else return original
  before = text_after(original, trials[..trials.size - 1])
  if last.verdict is not :same_crash or last.cut.end > before.size { return before }
  before[..last.cut.start] + before[last.cut.end..]
}

// Each trial has the piece that its cut covered at the time, and the candidate that this left.
spec fn is_true_record(original: [u8], trials: [Trial]) -> Bool {
  last = trials.last() else return true
  earlier = trials[..trials.size - 1]
  is_true_record(original, earlier) and is_trial_of(text_after(original, earlier), last)
}

pub spec fn is_trial_of(text: [u8], trial: Trial) -> Bool {
  cut = trial.cut
  cut.start < cut.end <= text.size
    and trial.piece == text[cut.start..cut.end]
    and trial.candidate.sha256 == sha256.sha256_of(text[..cut.start] + text[cut.end..])
}

// Picks out any one trial of a true record, for a proof that replays them in order.
pub proof fn every_trial_is_true(original: [u8], trials: [Trial]) {
  require is_true_record(original, trials)
  claim every at, trial in trials { is_trial_of(text_after(original, trials[..at]), trial) }

  if trials.size > 0 { every_trial_is_true(original, trials[..trials.size - 1]) }
}

pub fn fingerprint(bytes: [u8]) -> Fingerprint { Fingerprint { sha256: sha256.sha256(bytes) } }

pub fn History.new(take original: List<u8>) -> History {
  claim result.original == original and result.trials.is_empty()
  claim not result.text.is_protected.has(true)

  text = Document.new(original)
  History { original, text }
}

// Returns the fingerprint of what this cut would leave.
fn History.candidate_of(self, cut: Span) -> Fingerprint {
  require cut.end <= @text.bytes.size
  claim result == fingerprint(without(@text.bytes, cut))

  // A sweep may go over many cuts that an earlier one made, and hashing a large text is slow.
  for at, trial in reverse @trials {
    invariant @text.bytes == text_after(@original, @trials[..at])
      and is_true_record(@original, @trials[..at])

    if trial.verdict is :same_crash { break }
    if trial.cut == cut { return trial.candidate }
  }

  fingerprint(without(@text.bytes, cut))
}

// Returns true if what this cut would leave has a verdict, whichever cut led to it then.
pub fn History.is_judged(self, cut: Span) -> Bool {
  require cut.end <= @text.bytes.size
  claim result == any trial in @trials {
    trial.candidate == fingerprint(without(@text.bytes, cut)) and trial.verdict is not :skipped
  }

  @is_passed_over(cut, :no_skips)
}

// The same, but it's also true if that candidate has one of these skips.
pub fn History.is_passed_over(self, cut: Span, skips: Skips) -> Bool {
  require cut.end <= @text.bytes.size
  claim result == any at, trial in @trials {
    trial.candidate == fingerprint(without(@text.bytes, cut))
      and (trial.verdict is not :skipped
        or skips is :all_skips
        or skips is :skips_since(first) and at >= first)
  }

  // A candidate's verdict can only be in its last trial.
  candidate = @candidate_of(cut)
  last = @trials.find_last_where(trial => trial.candidate == candidate) else return false
  @trials[last].verdict is not :skipped or skips.has(last)
}

// Returns the place among the trials of the last one that skipped what this cut would leave.
pub fn History.last_skip(self, cut: Span) -> Size? {
  require cut.end <= @text.bytes.size

  candidate = @candidate_of(cut)
  @trials.find_last_where(trial => trial.verdict is :skipped and trial.candidate == candidate)
}

// Returns how many of the latest trials in a row brought the same crash back.
pub fn History.crashes_in_a_row(self) -> Size {
  other =
    @trials.find_last_where(trial => trial.verdict is not :same_crash) else return @trials.size
  @trials.size - other - 1
}

pub fn History.can_ask(self, cut: Span) -> Bool { @text.can_cut(cut) and not @is_judged(cut) }

pub fn History.record(edit self, cut: Span, verdict: Verdict, is_flagged: Bool = false) {
  proved require @can_ask(cut)
  claim @original == old @original
  claim @trials.size == (old @trials).size + 1 and @trials[..@trials.size - 1] == old @trials
  claim @trials.last() is some(trial)
    and trial.cut == cut
    and trial.verdict == verdict
    and trial.is_flagged == is_flagged
    and trial.candidate == fingerprint(without(old @text.bytes, cut))
  claim if verdict is :same_crash {
    @text.bytes == without(old @text.bytes, cut) and keeps_protected(old @text, @text, cut)
  } else {
    @text == old @text
  }

  candidate = fingerprint(without(@text.bytes, cut))
  piece = copy @text.bytes[cut.start..cut.end]
  @trials.push(Trial { cut, piece, candidate, verdict, is_flagged })
  if verdict is :same_crash { @text.remove(cut) }
}

// Forgets the last verdict or skip, and undoes its cut if that was kept.
pub fn History.take_back(edit self) -> Trial? {
  claim @original == old @original
  claim result == (old @trials).last()
  claim if result is some(trial) { @trials + [trial] == old @trials } else { self == old self }
  claim if result is some(Trial { verdict: :same_crash, cut, .. }) {
    restores(old @text, @text, cut)
  } else {
    @text == old @text
  }

  trial = try @trials.pop()
  if trial.verdict is :same_crash { @text.put_back(trial.cut.start, trial.piece) }
  trial
}

pub fn History.set_protected(edit self, passage: Span, is_protected: Bool) {
  require passage.end <= @text.bytes.size
  claim @original == old @original and @trials == old @trials and @text.bytes == old @text.bytes
  claim every at in 0..@text.bytes.size {
    @text.is_protected[at]
      == if passage.has(at) { is_protected } else { (old @text.is_protected)[at] }
  }

  @text.set_protected(passage, is_protected)
}
