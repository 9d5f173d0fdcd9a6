// Plays transcripts on a new office. Each step of one starts at its left margin, goes on over any
// indented lines, and is one of these:
//
//   CALLER METHOD PATH [BODY] => STATUS ANSWER
//   restart
//   kill
//
// An answer is the whole JSON, with its keys in any order, but without each entry's `at`. The
// server is started again after a kill.
import server/scenarios { kill, start }
import ./scene { client, sorted_json, with_server, without_times }

pub fn play(transcripts: [Text]) {
  with_server(() => {
    for step in transcripts.flat_map(transcript => steps_of(transcript)) {
      match step {
        "restart" => start([])
        "kill" => {
          kill()
          start([])
        }
        else => expect_answer(step)
      }
    }
  })
}

fn steps_of(transcript: Str) -> List<Text> {
  lines = transcript.replace("\n ", " ").lines().map(line => copy line)
  lines.filter(line => not line.is_blank())
}

fn expect_answer(step: Str) {
  (call, some(answer)) = step.cut_text("=>") else panic("a call has an answer")
  words = call.words().list()
  [caller, method, path, ..] = words else panic("a call has a method and a path")
  (status, some(expected)) = answer.trim().cut(' ') else panic("an answer has a status and JSON")

  reply = client(caller).call(method, path, words[3..].join(" "))
  is_register = path.starts_with("/entries") and reply.status() == 200
  found = if is_register { without_times(reply.body) } else { sorted_json(reply.body) }

  // The call is on both sides so that a failure shows it.
  expect "{call}=> {reply.status()} {found}" == "{call}=> {status} {sorted_json(expected)}"
}
