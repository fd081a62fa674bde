// The scripts for decisions. Everything up to the glance at the sill is the same however it ends,
// so an omen never gives the answer away.
import ../rules/event { Decision, Matter }
import ./script { Line, Prop, Role, Script, Season, Splash, deed, say }

data Dilemma {
  splash: Splash,
  season: Season,
  is_night: Bool = false,
  prop: Prop,
  omen: Text,
  opening: List<Line>,
  yes: Resolution,
  no: Resolution,
}

data Resolution { line: Text, memoir: Text, chronicle: Text }

pub fn crossroads(decision: Decision, one: Role, other: Role, nth: Int) -> Script {
  it = dilemma(decision.matter, one, other, nth)
  is_yes = decision.mind.says_yes
  resolution = if is_yes { it.yes } else { it.no }
  glance = if is_yes {
    "{one.they_to_begin()} sees the moss, brown a moment ago, turning green."
  } else {
    "{one.they_to_begin()} never looks at the sill."
  }

  Script {
    splash: it.splash,
    season: it.season,
    is_night: it.is_night,
    prop: it.prop,
    mood: if is_yes { :glad } else { :sad },
    omen: it.omen,
    lines: it.opening + [deed(glance), say(0, resolution.line)],
    memoir: resolution.memoir,
    chronicle: resolution.chronicle,
  }
}

fn dilemma(matter: Matter, one: Role, other: Role, nth: Int) -> Dilemma {
  match matter {
    :proposal if nth % 2 == 0 => Dilemma {
      splash: :tea,
      season: :spring,
      prop: :ring,
      omen: "A very small box keeps snapping open and shut. The tea beside it is forgotten, and tilting.",
      opening: [say(0, "He wants an answer by Sunday. How is anyone supposed to know?")],
      yes: Resolution {
        line: "One drop, and you just go ahead. All right, then. Yes.",
        memoir: "{one.name} showed me a small bright hoop. I went green, and she went pink.",
        chronicle: "{one.name} was proposed to, and said yes.",
      },
      no: Resolution {
        line: "If I have to wonder, that's the answer.",
        memoir: "{one.name} had a small bright hoop, and shut it back in its pod. Not every seed is meant to open.",
        chronicle: "{one.name} was proposed to, and gave back the ring.",
      },
    }
    :proposal => Dilemma {
      splash: :rain,
      season: :autumn,
      is_night: true,
      prop: :ring,
      omen: "Someone has run home through the rain, and is dripping on the sill, saying “Oh no, oh no.”",
      opening: [say(0, "In the bus shelter! On one knee! And I ran away.")],
      yes: Resolution {
        line: "He's probably still there. Where's my umbrella?",
        memoir: "{one.name} came in wet, looked at me, and went straight back out for more. A kindred spirit.",
        chronicle: "{one.name} fled from a proposal, and then went back and accepted it.",
      },
      no: Resolution {
        line: "My legs knew before I did, I suppose.",
        memoir: "{one.name} came in wet, and dried herself on purpose. I shall never understand them.",
        chronicle: "{one.name} fled from a proposal, and sent the ring back by post.",
      },
    }
    :scholarship => Dilemma {
      splash: :tea,
      season: :summer,
      prop: :letter,
      omen: "A thick envelope has been read eleven times. The hand that holds the cup is shaking.",
      opening: [
        say(1, "Medical school, {one.name}. It's a place, isn't it?"),
        say(0, "People like us don't. I'd never last."),
      ],
      yes: Resolution {
        line: "If that can live on a bare stone… Where's the suitcase?",
        memoir: "{one.name} looked hard at me, and seemed to grow an inch. {other.name} had to be held up by the table.",
        chronicle: "{one.name} won a place at medical school, and took it.",
      },
      no: Resolution {
        line: "They're hiring at the depot. It's steady.",
        memoir: "{one.name} folded a leaf of paper very small, and {other.name} let {one.them()}. Some of us do best in the shade.",
        chronicle: "{one.name} won a place at medical school, and stayed at home to work at the depot.",
      },
    }
    :voyage => Dilemma {
      splash: :rain,
      season: :winter,
      prop: :suitcase,
      omen: "A suitcase has been packed, unpacked and packed. Someone opens the window, to smell the weather.",
      opening: [say(0, "New Zealand, one way. Well, what's here? Nothing grows here.")],
      yes: Resolution {
        line: "Oh. I stand corrected. Perhaps I'll give it another year.",
        memoir: "{one.name} was about to blow away, but saw me, and put down a root instead.",
        chronicle: "{one.name} bought a ticket to New Zealand, and never used it.",
      },
      no: Resolution {
        line: "That's the taxi. Goodbye, kitchen.",
        memoir: "{one.name} went off on the wind, as spores do. I hope that {one.they()} landed somewhere damp.",
        chronicle: "{one.name} emigrated to New Zealand.",
      },
    }
    :letter => Dilemma {
      splash: :tears,
      season: :autumn,
      is_night: true,
      prop: :letter,
      omen: "A pen scratches, stops, and scratches. The stove door is open. There's salt on the way.",
      opening: [
        say(0, "“I was wrong, come home.” But it's been years. Some things are just dead."),
      ],
      yes: Resolution {
        line: "And some only look it. Now, where are the stamps?",
        memoir: "{one.name} watered me by accident, stared, and ran out of the house with a piece of paper.",
        chronicle: "{one.name} wrote to ask {one.their()} child to come home, and posted it.",
      },
      no: Resolution {
        line: "Into the stove with you, like the others.",
        memoir: "{one.name} watered a piece of paper, and then burned it. That isn't the right order.",
        chronicle: "{one.name} wrote to ask {one.their()} child to come home, and burned it.",
      },
    }
    :cough => Dilemma {
      splash: :tea,
      season: :winter,
      prop: :bottle,
      omen: "A cough has been rattling the pane since autumn. Here it comes again, with a full cup in its hand.",
      opening: [
        say(0, "It's nothing. And if it's something, it's too late. Why bother the doctor?"),
      ],
      yes: Resolution {
        line: "I'd have said that it was too late for you, too. I'll ring in the morning.",
        memoir: "{one.name} had a rattle, like a dry pod. I showed {one.them()} how one comes back, and I think that {one.they()} took note.",
        chronicle: "{one.name} saw the doctor about a cough. It was caught just in time.",
      },
      no: Resolution {
        line: "Honey and lemon. That's all it needs.",
        memoir: "{one.name} had a rattle, like a dry pod. I was as green as I could be, but {one.they()} didn't turn around.",
        chronicle: "{one.name} had a cough, and didn't like to bother the doctor.",
      },
    }
    :piano => Dilemma {
      splash: :tea,
      season: :autumn,
      prop: :book,
      omen: "Coins are being counted, and counted again. Someone plays a single note, and picks up a cup.",
      opening: [
        say(0, "The man will give us thirty for the piano. It only sits there, doing nothing."),
      ],
      yes: Resolution {
        line: "Mind you, so do you. We'll manage some other way.",
        memoir: "{one.name} looked at me, and then patted the big brown animal. It was allowed to stay.",
        chronicle: "Money was short, but {one.name} kept the piano.",
      },
      no: Resolution {
        line: "Thirty is thirty. He can fetch it on Friday.",
        memoir: "{one.name} shut the big brown animal's mouth, very gently. I think that it was being sent away.",
        chronicle: "Money was short, and {one.name} sold the piano.",
      },
    }
    :stray => Dilemma {
      splash: :snow,
      season: :winter,
      is_night: true,
      prop: :bottle,
      omen: "Something thin is crying outside, and shaking snow from its fur. A hand is on the latch.",
      opening: [say(0, "No. Go away. I've nothing left over for looking after things.")],
      yes: Resolution {
        line: "It doesn't take much, does it? One night, cat. One.",
        memoir: "{one.name} let in a piece of the night, with whiskers. It stepped on me.",
        chronicle: "{one.name} let a stray cat in for one night, and named it Bishop.",
      },
      no: Resolution {
        line: "Try next door. They've got a fire.",
        memoir: "A piece of the night asked to come in, and {one.name} drew the curtain.",
        chronicle: "A stray cat came to the window. {one.name} sent it next door.",
      },
    }
    :pear => Dilemma {
      splash: :rain,
      season: :spring,
      prop: :seedling,
      omen: "A flowerpot is being carried toward the bin, slowly. The first drops of a shower are coming in.",
      opening: [say(0, "A pear tree, he called it. It's a dead stick. I've been had.")],
      yes: Resolution {
        line: "Though I thought you were dead, too. It can go by the back fence.",
        memoir: "{one.name} gave up on a twig, saw me, and changed {one.their()} mind. I have put in a word for very few plants.",
        chronicle: "{one.name} planted a dead-looking stick in the yard. It was a pear tree.",
      },
      no: Resolution {
        line: "Kindling, then. That's good money gone.",
        memoir: "{one.name} gave up on a twig. It was only asleep, and I could have said so.",
        chronicle: "{one.name} bought a pear sapling, took it for dead, and threw it out.",
      },
    }
    :house => Dilemma {
      splash: :tears,
      season: :summer,
      prop: :letter,
      omen: "A stranger has been measuring the rooms. Now there's only one person, and a pen that won't stop clicking.",
      opening: [
        say(0, "It's a good offer. It's only bricks. There's nobody left who remembers it all."),
      ],
      yes: Resolution {
        line: "Except you. You were here for the lot, weren't you? No. Not for sale.",
        memoir: "{one.name} asked me a question. I gave my usual answer, and she tore something in half.",
        chronicle: "{one.name} had a good offer for the house, and tore it up.",
      },
      no: Resolution {
        line: "Sign here, and here. There. That didn't hurt.",
        memoir: "{one.name} made a mark on some paper, and then stroked the wall as though it were ill.",
        chronicle: "{one.name} agreed to sell the house.",
      },
    }
  }
}
