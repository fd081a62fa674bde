// The scripts for ordinary days. Where there's a child or a daughter, that's the second role.
import ../rules/event { Pastime }
import ./script { Role, Script, deed, say }

pub fn pastime(kind: Pastime, one: Role, other: Role) -> Script {
  match kind {
    :television => Script {
      splash: :tea,
      season: :summer,
      prop: :television,
      mood: :glad,
      omen: "Something heavy has been carried in, and it whines. Nobody is watching the teapot.",
      lines: [
        say(1, "Left a bit. No, now it's all snow."),
        say(0, "That's a horse! Or it's the Queen."),
        say(1, "Don't move, {one.name}. Stay just like that until ten."),
      ],
      memoir: "{one.name} and {other.name} got a second, smaller window, where it always snows. They seem to prefer it.",
      chronicle: "{one.name} and {other.name} rented a television.",
    }
    :moon_landing => Script {
      splash: :milk,
      season: :summer,
      is_night: true,
      prop: :bottle,
      mood: :glad,
      omen: "It's the middle of the night, and small bare feet are up. They're carrying a very full mug.",
      lines: [
        say(1, "I can't see them. Which bit are they on?"),
        say(0, "The left, I think. Wave anyway, {other.name}."),
        say(1, "Is there any moss up there?"),
      ],
      memoir: "{one.name} got {other.name} up in the night to look at the moon. It was the same as usual.",
      chronicle: "{one.name} woke {other.name} to see men walk on the moon.",
    }
    :power_cut => Script {
      splash: :tea,
      season: :winter,
      is_night: true,
      prop: :candle,
      omen: "Every hum in the house has stopped. Someone is feeling along the sill with a cup.",
      lines: [
        say(1, "That's the whole street gone again."),
        say(0, "What did we do, before the television?"),
        say(1, "I think we talked, {one.name}. Shall I go first?"),
      ],
      memoir: "{one.name} and {other.name} had only one small flame between them, and both grew toward it.",
      chronicle: "{one.name} and {other.name} sat out the power cuts, and rather missed them afterward.",
    }
    :drought => Script {
      splash: :suds,
      season: :summer,
      prop: :bowl,
      omen: "Ten weeks without a cloud. Someone is carrying the dishwater as if it were gold.",
      lines: [
        say(0, "Half for the tomatoes. Half for the rose."),
        deed("There's a spoonful left."),
        say(0, "Oh, go on, then. Don't tell the council."),
      ],
      memoir: "In the great dry, when even the grass gave up, {one.name} spared me a spoonful. I didn't need it, but I have never forgotten.",
      chronicle: "In the drought, {one.name} kept the garden alive on dishwater.",
    }
    :millennium => Script {
      splash: :wine,
      season: :winter,
      is_night: true,
      prop: :cake,
      mood: :glad,
      omen: "They're all counting, but backward. There's a cork under great strain.",
      lines: [
        say(1, "Three, two, one! Is everything still working?"),
        say(0, "The toaster is. Happy new century, {other.name}."),
        deed("All over town, the sky goes off."),
      ],
      memoir: "{one.name} and {other.name} shouted because a number had changed. The sky flowered, and went to seed at once.",
      chronicle: "{one.name} and {other.name} saw the century out. The computers survived.",
    }
    :lockdown => Script {
      splash: :suds,
      season: :spring,
      prop: :bowl,
      mood: :worried,
      omen: "The street has gone silent. Someone is washing their hands yet again, and singing.",
      lines: [
        say(0, "Day forty. Looked out of the window."),
        say(0, "Day forty-one, I expect I'll look out of the window."),
        say(0, "How do you stand it?"),
      ],
      memoir: "{one.name} took up staying in one place and looking out. For a beginner, {one.they()} showed promise.",
      chronicle: "{one.name} stayed indoors all spring, like everyone, and baked bad bread.",
    }
    :piano_lesson => Script {
      splash: :rain,
      season: :autumn,
      prop: :book,
      omen: "The same five notes come through the wall, and the same wrong sixth. The gutter is brimming.",
      lines: [
        say(0, "Thumb under, {other.name}. Under."),
        say(1, "It's a stupid tune, and I've got stupid thumbs."),
        say(0, "So had I. Once more, and then cake."),
      ],
      memoir: "{one.name} made {other.name} press the teeth of the big brown animal until it sang.",
      chronicle: "{one.name} taught {other.name} the piano, as far as page nine.",
    }
    :cat_on_sill => Script {
      splash: :milk,
      season: :summer,
      prop: :bottle,
      mood: :cross,
      omen: "Four soft feet are on the sill. One of them is pushing the milk jug, a little at a time.",
      lines: [
        say(0, "Don't you dare, Bishop."),
        deed("The cat looks {one.them()} in the eye, and dares."),
        say(0, "We took you in out of the snow."),
      ],
      memoir: "The cat, who owns the house, poured me some milk. {one.name}, who works for the cat, cleared up.",
      chronicle: "The cat broke {one.name}'s milk jug, and was forgiven by evening.",
    }
    :pear_harvest => Script {
      splash: :suds,
      season: :autumn,
      prop: :pears,
      mood: :glad,
      omen: "Basket after basket is thumping onto the table. They're rinsing every jar in the house.",
      lines: [
        say(1, "Pear jam. Pear chutney. What's this one?"),
        say(0, "Pears, {other.name}."),
        say(1, "And all from that dead stick."),
      ],
      memoir: "{one.name} and {other.name} put the whole autumn into jars. The tree gets a great deal of attention, for someone so young.",
      chronicle: "The pear tree outdid itself. {one.name} and {other.name} filled forty jars.",
    }
    :washing_up => Script {
      splash: :suds,
      season: :spring,
      prop: :bowl,
      mood: :glad,
      omen: "Plates are knocking under water. Somebody is humming, and thinks that they're alone.",
      lines: [
        say(0, "La da dee, and the something, something moon…"),
        deed("{one.they_to_begin()} takes a bow, holding a ladle."),
        say(0, "Thank you. I'm here all week."),
      ],
      memoir: "{one.name} sang to me, with a ladle. I don't think that anyone else has ever heard it.",
      chronicle: "{one.name} did the dishes. Nothing else is recorded.",
    }
    :night_storm => Script {
      splash: :rain,
      season: :autumn,
      is_night: true,
      prop: :candle,
      mood: :worried,
      omen: "The wind has got the latch undone. Bare feet are hurrying down the stairs.",
      lines: [
        say(0, "Oh, shut, you beast of a window."),
        deed("Lightning. {one.they_to_begin()} stops, with one hand on the latch."),
        say(0, "Well. Perhaps just for a minute."),
      ],
      memoir: "{one.name} came to shut out the storm, and stood in it instead. We were both soaked, and both the better for it.",
      chronicle: "A gale took six slates. {one.name} was found at the open window, wet through.",
    }
    :burnt_cake => Script {
      splash: :suds,
      season: :winter,
      prop: :cake,
      mood: :cross,
      omen: "Smoke. Running. Something hissing hot is on its way to the tap.",
      lines: [
        say(0, "No, no, no. It said forty minutes!"),
        say(0, "It said fourteen."),
        say(0, "Icing. Icing will hide it."),
      ],
      memoir: "{one.name} made a small black rock, and covered it with snow. I'd have liked to live on it.",
      chronicle: "{one.name} burned a cake. Everyone had seconds, and nobody said a word.",
    }
    :confiding => Script {
      splash: :tea,
      season: :summer,
      is_night: true,
      omen: "The house is asleep, all but one. Elbows settle on the sill, beside a cooling cup.",
      lines: [
        say(0, "Can you keep a secret?"),
        say(0, "I thought there'd be more to it. And then, some nights, I think this is plenty."),
        say(0, "Here. You have the rest."),
      ],
      memoir: "{one.name} told me something important. I have kept it perfectly, not having understood a word.",
      chronicle: "{one.name} couldn't sleep, and never said why.",
    }
    :bad_day => Script {
      splash: :tears,
      season: :winter,
      prop: :letter,
      mood: :sad,
      omen: "Someone is home far too early, and hasn't taken off their coat.",
      lines: [
        say(0, "They got my name wrong in the letter. After all that."),
        deed("There's a sound at the front door."),
        say(0, "In here! No, nothing. Just a cold."),
      ],
      memoir: "{one.name} leaked a little, and then put on a different face for the others. Only I saw both.",
      chronicle: if one.age_by(:winter) <= 65 {
        "{one.name} lost {one.their()} job, and told nobody until {one.they()} had found another."
      } else {
        "{one.name} was asked to leave the choir, and told everyone that it was {one.their()} own idea."
      },
    }
    :dancing => Script {
      splash: :wine,
      season: :summer,
      is_night: true,
      prop: :flowers,
      mood: :glad,
      omen: "Four feet are going around and around, in threes. An elbow keeps passing very near a glass.",
      lines: [
        say(0, "Turn it up, {other.name}. It's ours."),
        say(1, "I thought ours was the other one."),
        say(0, "They're all ours. Mind the table."),
      ],
      memoir: "{one.name} and {other.name} swayed together, though there wasn't any wind.",
      chronicle: "{one.name} and {other.name} danced in the kitchen, and broke a glass.",
    }
    :making_up => Script {
      splash: :tea,
      season: :spring,
      omen: "Two people have been not speaking, loudly, since Sunday. One of them is filling the kettle.",
      lines: [
        say(1, "I've made you a tea."),
        say(0, "Is that an apology, {other.name}?"),
        say(1, "There's a biscuit with it."),
      ],
      memoir: "There had been a frost between {one.name} and {other.name}. I saw the exact moment of the thaw.",
      chronicle: "{one.name} and {other.name} didn't speak for five days. It was about a shelf.",
    }
    :snowball => Script {
      splash: :snow,
      season: :winter,
      mood: :glad,
      omen: "Small boots are creeping in. Something cold is being hidden on the sill, for later.",
      lines: [
        say(0, "What have you got there, {other.name}?"),
        say(1, "Nothing. I'm saving it for summer."),
        say(0, "Put it by the moss, then. It can keep an eye on it."),
      ],
      memoir: "{other.name} trusted me with a snowball, and {one.name} was a witness. I'm ashamed to say that I drank it.",
      chronicle: "{other.name} tried to save a snowball for the summer. {one.name} broke the news.",
    }
    :magnifier => Script {
      splash: :rain,
      season: :spring,
      prop: :book,
      mood: :glad,
      omen: "An enormous eye is hovering over me. Someone has a dropper full of rainwater, and a theory.",
      lines: [
        say(1, "It's moving! It's a whole forest!"),
        say(0, "It's been there since before you were born, {other.name}."),
        say(1, "Do you think it knows who we are?"),
      ],
      memoir: "{other.name} studied me through a glass, while {one.name} looked on. I studied them back. I think we understood each other perfectly.",
      // School goes by the age that a child turns that year.
      chronicle: if other.birthday.turning >= 6 {
        "{other.name} did a school project on moss, with help from {one.name}, and got a B."
      } else {
        "{other.name} looked at the moss through a glass, with help from {one.name}, and reported a forest."
      },
    }
    :fever => Script {
      splash: :suds,
      season: :winter,
      is_night: true,
      prop: :bowl,
      mood: :worried,
      omen: "Somebody small is much too hot. A cloth is being wrung out, for the hundredth time.",
      lines: [
        say(1, "The wallpaper's moving."),
        say(0, "I'll have a word with it. Drink this, {other.name}."),
        say(0, "Cooler. Oh, thank heaven, you're cooler."),
      ],
      memoir: "{other.name} had wilted, and {one.name} kept {other.them()} damp until morning. That's just the right treatment.",
      chronicle: "{other.name} had a fever for three nights. {one.name} sat up for all of them.",
    }
    :recipe => Script {
      splash: :milk,
      season: :autumn,
      prop: :bowl,
      mood: :glad,
      omen: "Two people are at one bowl, and they have exactly the same walk.",
      lines: [
        say(1, "But how much milk, Mum?"),
        say(0, "Until it looks right, {other.name}."),
        say(1, "I can't write down “until it looks right.”"),
      ],
      memoir: "{one.name} and {other.name} stirred one bowl, with the same crook of the same elbow.",
      chronicle: "{one.name} taught {other.name} the family pudding. It has still never been written down.",
    }
    :album => Script {
      splash: :tears,
      season: :summer,
      prop: :book,
      mood: :glad,
      omen: "Stiff pages are turning. Two people are laughing so hard that it's about to spill over.",
      lines: [
        say(1, "When did I ever have that hat?"),
        say(0, "That's not you, {other.name}. That's me."),
        say(1, "Well, anyone might have made the mistake."),
      ],
      memoir: "{one.name} and {other.name} looked through a book of flat people, and couldn't tell who was who. I never have that trouble.",
      chronicle: "{one.name} and {other.name} went through the albums, and penciled in the names.",
    }
    :birthday => Script {
      splash: :milk,
      season: one.birthday.season,
      is_night: true,
      prop: :cake,
      mood: :glad,
      omen: "The lights are out, and everyone is whispering. A jug has been put down somewhere unwise.",
      lines: [
        say(1, "Happy birthday, {one.name}! Make a wish."),
        say(0, "I did say no fuss."),
        say(0, "There. No, I'm not telling. It's only this again."),
      ],
      memoir: "{other.name} set fire to some food, and {one.name} put it out. Everyone was delighted.",
      chronicle: "{one.name} turned {one.birthday.turning}, and asked for no fuss.",
    }
  }
}
