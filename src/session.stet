// The saved form of a reduction. It has the verdicts and none of the text, which is worked out
// again from the original.
import codec
import json { Json }
import sha256
import ./document { Span }
import ./history { Trial, Verdict, fingerprint }
import ./reduction { Reduction }
import ./sweep { Sweep }

pub data Answer { cut: Span, verdict: Verdict, is_flagged: Bool = false, sweep: Sweep }

// `protected` and `question` are spans of the text that the answers leave.
pub data Session {
  original_sha256: Text,
  // With its dot, or empty if the original has none. Older sessions don't say, and suit any.
  extension: Text? = none,
  is_nested: Bool = false,
  answers: List<Answer>,
  protected: List<Span>,
  question: Span?,
  sweep: Sweep,
}

Session is Json { is_saved = true }

pub type Unusable = damaged | other_original | other_extension(Text)

// These answers are those trials, in the same order.
pub spec fn are_answers(answers: [Answer], trials: [Trial], sweeps: [Sweep]) -> Bool {
  answers.size == trials.size == sweeps.size and every at, answer in answers {
    answer.cut == trials[at].cut
      and answer.verdict == trials[at].verdict
      and answer.is_flagged == trials[at].is_flagged
      and answer.sweep == sweeps[at]
  }
}

// This session has all that there is to know about that reduction, which is of this original.
pub spec fn Session.describes(self, reduction: Reduction, original: [u8]) -> Bool {
  reduction.history.original == original
    and are_answers(@answers, reduction.history.trials, reduction.earlier_sweeps)
    and reduction.history.text.is_protected_by(@protected)
    and @is_nested == reduction.is_nested
    and @question == reduction.question
    and @sweep == reduction.sweep
}

fn hex_digest(original: [u8]) -> Text { codec.hex(fingerprint(original).sha256) }

pub fn encode(reduction: Reduction, extension: Str) -> Text {
  history = reduction.history
  answers = List.filled_by(history.trials.size, at => {
    trial = history.trials[at]
    Answer {
      cut: trial.cut,
      verdict: trial.verdict,
      is_flagged: trial.is_flagged,
      sweep: reduction.earlier_sweeps[at],
    }
  })

  json.encode(Session {
    original_sha256: hex_digest(history.original),
    extension,
    is_nested: reduction.is_nested,
    answers,
    protected: history.text.passages(),
    question: reduction.question,
    sweep: reduction.sweep,
  })
}

pub fn decode(saved: [u8], take original: List<u8>, extension: Str) -> Reduction {
  // A session is resumed only on the original that it names, and with just what it says.
  claim if succeeds {
    json.decode_saved<Session>(saved) returns session
      and session.original_sha256 == codec.hex(sha256.sha256(original))
      and (session.extension is none or session.extension == extension)
      and result.history.original == original
      and are_answers(session.answers, result.history.trials, result.earlier_sweeps)
      and result.history.text.is_protected_by(session.protected)
  }

  session = json.decode_saved<Session>(saved) catch _ { fail Unusable.damaged }
  if session.original_sha256 != hex_digest(original) { fail Unusable.other_original }
  if session.extension is some(recorded) and recorded != extension {
    fail Unusable.other_extension(recorded)
  }

  Reduction.resume(original, session) else fail Unusable.damaged
}

// Whatever is saved can be resumed on the same original, and is then exactly as it was.
pub proof fn resumes_exactly(reduction: Reduction, extension: Text) {
  claim decode(encode(reduction, extension), reduction.history.original, extension) == reduction
}

// Verdicts that are saved for one extension are never used for another.
pub proof fn keeps_to_its_extension(reduction: Reduction, extension: Text, other: Text) {
  require other != extension
  claim decode(
    encode(reduction, extension),
    reduction.history.original,
    other,
  ) fails Unusable.other_extension(_)
}
