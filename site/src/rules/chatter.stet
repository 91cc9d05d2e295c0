// What's said on a call, and how it sounds while its cord is tangled.
import ./board { Board }
import ./tangles { Tangle }

pub data Call { caller: Text, callee: Text, says: Text, reply: Text }

// A script reads like a play, with two lines of the form "Name: speech" for each call.
pub fn read_script(script: Str) -> List<Call> {
  lines = script.lines().filter(line => not line.is_blank())
  List.filled_by(lines.size / 2, i => {
    (caller, some(says)) = lines[2 * i].cut(':') else panic("a line has no speaker")
    (callee, some(reply)) = lines[2 * i + 1].cut(':') else panic("a line has no speaker")
    Call { caller, callee, says: says.trim(), reply: reply.trim() }
  })
}

// The call as the player hears it. You can always tell who's on the line.
pub type Heard = clear(Call) | garbled(Call)

pub fn Heard.call(self) -> Call {
  match self {
    :clear(call) | :garbled(call) => call
  }
}

pub fn listen(call: Call, cord: Int, found: [Tangle]) -> Heard {
  claim (result is :clear(_)) == every tangle in found { not tangle.involves(cord) }
  claim if result is :clear(heard) { heard == call }

  if not found.any(tangle => tangle.involves(cord)) { return :clear(call) }
  :garbled(Call { ..call, says: garble(call.says), reply: garble(call.reply) })
}

// A call can be read just when its cord touches no other, and runs across no panel.
pub proof fn is_heard_when_clear(call: Call, cord: Int, board: Board) {
  require 0 <= cord < board.cords.size
  claim (listen(call, cord, tangles.find(board)) == :clear(call))
    == tangles.is_cord_clear(board, cord)

  tangles.tangles_name_their_cords(board, cord)
}

const static_sounds = ["kzzsh", "tskrr", "bzzkt", "shhkz", "krrzt", "fzzst", "zzrsk"]

// Static takes the place of every letter. The words keep their lengths, so a line doesn't move
// when it clears.
fn garble(speech: Str) -> Text {
  var noise = "", sound = speech.size, position = 0
  for letter in speech.chars {
    if letter is 'a'..='z' | 'A'..='Z' | '0'..='9' {
      hiss = static_sounds[sound % static_sounds.size]
      noise.push_char(Char(hiss[position % hiss.size]))
      position += 1
    } else {
      noise.push_char(letter)
      (sound, position) = (sound + position + 1, 0)
    }
  }

  noise
}

test "only a call whose cord is in a tangle is garbled" {
  call = Call { caller: "Ann", callee: "Bob", says: "Is it you?", reply: "Yes." }
  found: List<Tangle> = [:crossing(0, 2), :overrun(3, 1)]
  expect listen(call, 1, found) == :clear(call)
  expect listen(call, each(0, 2, 3), found)
    == :garbled(Call { ..call, says: "sh zz bzz?", reply: "krr." })
}

expect read_script("Ann: One thing: tea?\nBob: Yes.\n\n")
  == [Call { caller: "Ann", callee: "Bob", says: "One thing: tea?", reply: "Yes." }]
