// How the scripts beside this file say that a call gave the wrong answer.

pub data WrongAnswer { job: Text }

pub fn confirm(job: Str, is_right: Bool) fails WrongAnswer {
  if not is_right { fail WrongAnswer { job } }
}
