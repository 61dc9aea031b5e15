// A reduction under way: the trials so far, and the cut that the tester is being asked about.
part proofs/reduction

import ./cut_order { are_only_skips_left, is_exhausted, recheck }
import ./document { Span, Unit, keeps_protected, restores, without }
import ./history { History, Trial, Verdict, every_trial_is_true, is_trial_of }
import ./item_sweep { are_items_tried }
import ./pieces { is_free_part, is_whole }
import ./session { Session, are_answers }
import ./sweep { Sweep }

pub type Reduction {
  pub readonly history: History,
  // Whether there are cuts by nesting, ahead of the ordinary ones.
  pub readonly is_nested: Bool = false,
  // This is none when the reduction is finished.
  pub readonly question: Span?,
  pub readonly sweep: Sweep,
  // Where the sweep was at each trial, so that it can go back with the verdict.
  pub readonly earlier_sweeps: List<Sweep> = [],
}
  claim @earlier_sweeps.size == @history.trials.size

  // The tester is never asked to cut protected text, or about a candidate that has a verdict.
  claim if @question is some(cut) { @history.text.allows(cut) and not @history.is_judged(cut) }

  // It's finished only when every unprotected piece has been tried for removal from this text.
  claim if @question is none { has_tried_everything(@history) }
  claim if @question is none and @is_nested { are_items_tried(@history) }
  claim if @question is none { is_exhausted(@history) and @sweep == recheck(:character) }

  claim every method except [set_nested] { @is_nested == old @is_nested }

  // What's protected outlasts every verdict, undo and aim, and nothing else becomes protected.
  claim every method except [set_protected] {
    @history.text.protected_bytes() == (old @history.text).protected_bytes()
  }

// Each line and each character has been tried, or each unprotected part of it if some is protected.
spec fn has_tried_everything(history: History) -> Bool {
  every unit: Unit, whole: Span, part: Span {
    if is_whole(history.text.bytes, unit, whole) and is_free_part(history.text, whole, part) {
      history.is_judged(part)
    }
  }
}

// Returns the cut that's wanted if it can be asked about, and otherwise the sweep's next one.
fn prefer(wanted: Span?, history: History, is_nested: Bool, edit sweep: Sweep) -> Span? {
  claim if result is some(cut) { history.can_ask(cut) } else { is_exhausted(history) }
  claim if result is none and is_nested { are_items_tried(history) }

  if wanted is some(cut) and history.can_ask(cut) {
    cut
  } else {
    cut_order.propose(history, is_nested, edit sweep)
  }
}

pub fn Reduction.new(take original: List<u8>, is_nested: Bool = false) -> Reduction {
  claim result.history.original == original and result.history.trials.is_empty()
  claim not result.history.text.is_protected.has(true)
  claim result.is_nested == is_nested

  history = History.new(original)
  var sweep = cut_order.first_sweep(history.text, is_nested)
  question = cut_order.propose(history, is_nested, edit sweep)
  Reduction { history, is_nested, question, sweep }
}

// Replays a saved session. Returns none if it has a step that this original doesn't allow.
pub fn Reduction.resume(take original: List<u8>, session: Session) -> Reduction? {
  claim if result is some(resumed) {
    resumed.history.original == original
      and are_answers(session.answers, resumed.history.trials, resumed.earlier_sweeps)
      and resumed.history.text.is_protected_by(session.protected)
  }

  // What was saved is never refused, and comes back exactly as it was.
  claim every saved: Reduction {
    if session.describes(saved, original) { result == saved }
  }

  var history = History.new(original), earlier_sweeps = List<Sweep>()
  for at, answer in session.answers {
    invariant history.original == old original and not history.text.is_protected.has(true)
    invariant every saved: Reduction {
      if session.describes(saved, old original) { history.trials == saved.history.trials[..at] }
    }

    // The next saved trial was made on just this text, so it can be made again.
    prove every saved: Reduction {
      if session.describes(saved, old original) {
        is_trial_of(history.text.bytes, saved.history.trials[at])
      }
    } by {
      every_trial_is_true(saved.history.original, saved.history.trials)
    }

    if not history.can_ask(answer.cut) { return none }
    history.record(answer.cut, answer.verdict, answer.is_flagged)
    earlier_sweeps.push(answer.sweep)
  }

  for passage in session.protected {
    if passage.end > history.text.bytes.size { return none }
    history.set_protected(passage, true)
  }

  var sweep = session.sweep
  question = prefer(session.question, history, session.is_nested, edit sweep)
  Reduction { history, is_nested: session.is_nested, question, sweep, earlier_sweeps }
}

// Returns the text that the tester is asked to try.
pub fn Reduction.candidate(self) -> List<u8>? { without(@history.text.bytes, try @question) }

// Records the verdict on the candidate, or that it's skipped, and asks the next question.
pub fn Reduction.judge(edit self, verdict: Verdict, is_flagged: Bool = false) {
  require @question is not none
  claim @history.original == old @history.original
  claim @history.trials[..@history.trials.size - 1] == old @history.trials
  claim @history.trials.last() is some(trial)
    and trial.verdict == verdict
    and trial.is_flagged == is_flagged
    and (old self).candidate() is some(asked)
    and trial.candidate == history.fingerprint(asked)
  claim if verdict is :same_crash {
    (old self).candidate() == @history.text.bytes
      and old @question is some(cut)
      and keeps_protected(old @history.text, @history.text, cut)
  } else {
    @history.text == old @history.text
  }

  // The next trial is of a skipped candidate only when nothing else is left.
  claim if @question is some(cut) and @history.is_passed_over(cut, :all_skips) {
    are_only_skips_left(@history, @is_nested)
  }

  cut = @question else panic("a finished reduction has nothing to judge")
  @earlier_sweeps.push(@sweep)
  @history.record(cut, verdict, is_flagged)
  if verdict is :same_crash { @sweep.follow_removal(cut) }
  cut_order.start_big_after_row(@history, @is_nested, edit @sweep)
  @question = cut_order.propose(@history, @is_nested, edit @sweep)
}

// Forgets the last verdict or skip, and asks its question again unless that text is now protected.
pub fn Reduction.take_back(edit self) -> Trial? {
  claim @history.original == old @history.original
  claim result == (old @history.trials).last()
  claim if result is some(trial) { @history.trials + [trial] == old @history.trials }
  claim if result is some(Trial { verdict: :same_crash, cut, .. }) {
    restores(old @history.text, @history.text, cut)
  } else {
    @history.text == old @history.text
  }

  trial = try @history.take_back()
  @sweep = @earlier_sweeps.remove(@earlier_sweeps.size - 1)
  @question = prefer(trial.cut, @history, @is_nested, edit @sweep)
  trial
}

// The question stays as it is if it can, since the tester may be trying its candidate.
pub fn Reduction.set_protected(edit self, passage: Span, is_protected: Bool) {
  require passage.end <= @history.text.bytes.size
  claim @history.original == old @history.original and @history.trials == old @history.trials
  claim every at in 0..@history.text.bytes.size {
    was_protected = (old @history.text.is_protected)[at]
    @history.text.is_protected[at] == if passage.has(at) { is_protected } else { was_protected }
  }

  @history.set_protected(passage, is_protected)

  // What's been set free may be large.
  if not is_protected {
    cut_order.start_big_for_good(@history, @is_nested, edit @sweep, edit @earlier_sweeps)
  }

  @question = prefer(@question, @history, @is_nested, edit @sweep)
}

// Turns the cuts by nesting on or off. A trial that's waiting stays.
pub fn Reduction.set_nested(edit self, is_nested: Bool) {
  claim @is_nested == is_nested and @history == old @history
  claim if old @question is not none { @question == old @question }
  claim if is_nested == old @is_nested { self == old self }

  if is_nested == @is_nested { return }

  @is_nested = is_nested
  cut_order.start_big_for_good(@history, @is_nested, edit @sweep, edit @earlier_sweeps)
  @question = prefer(@question, @history, @is_nested, edit @sweep)
}

pub type AimRefusal = all_protected | has_protected | already_judged

// Asks next about cutting this passage, or its first unprotected stretch. The sweep waits.
pub fn Reduction.aim(edit self, passage: Span) {
  require passage.end <= @history.text.bytes.size
  claim @history == old @history
  claim if fails { self == old self }

  // It's taken just when the passage has a stretch to ask about, and that's then the question.
  claim if succeeds {
    @question is some(cut) and @history.text.is_first_unprotected(passage, cut)
  }

  claim every cut: Span {
    if fails and @history.text.is_first_unprotected(passage, cut) { @history.is_judged(cut) }
  }

  cut = @history.text.first_unprotected(passage) else fail AimRefusal.all_protected
  if @history.is_judged(cut) { fail AimRefusal.already_judged }
  @question = cut
}

// Asks next about just this cut, which would break its nesting if it were shortened.
pub fn Reduction.aim_whole(edit self, cut: Span) {
  require cut.start < cut.end <= @history.text.bytes.size
  claim @history == old @history
  claim if fails { self == old self } else { @question == cut }
  claim succeeds == (@history.text.allows(cut) and not @history.is_judged(cut))

  if not @history.text.can_cut(cut) { fail AimRefusal.has_protected }
  @aim(cut)
}
