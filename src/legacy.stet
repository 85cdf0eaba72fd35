// The old Python module, legacy/notelist.py. legacy.py answers the port by calling it.
import ./scores { Mistake, Score }

pub port Legacy {
  read_score(text: Str) readonly -> Score fails Mistake

  // The old transposition, which the new one is compared with.
  transpose(text: Str, semitones: Int) readonly -> Score fails Mistake
}
