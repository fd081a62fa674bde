// The scripts for arrivals, weddings, births, deaths and departures. Where a family has several of
// one kind, `nth` counts those that came before, so that they don't all sound alike.
import ../rules/event { Absence }
import ./script { Role, Script, Season, deed, say }

pub fn arrival(wife: Role, husband: Role) -> Script {
  Script {
    splash: :rain,
    season: :spring,
    prop: :boxes,
    mood: :glad,
    omen: "The house has been empty for years. Now someone is forcing the window open, and it smells of rain.",
    lines: [
      say(1, "The roof leaks, the stairs lean, and they've left us a piano."),
      say(0, "It's perfect, {husband.name}. Look, we've even got a garden."),
      say(1, "That's moss, {wife.name}. I'll scrape it off tomorrow."),
    ],
    memoir: "{wife.name} and {husband.name} blew in with the rain and took root. {husband.name} pointed at me, and I believe made me some kind of promise.",
    chronicle: "{wife.name} and {husband.name} moved in. He meant to scrape the sill, and never got around to it.",
  }
}

pub fn wedding(bride: Role, groom: Role, nth: Int) -> Script {
  if nth % 2 == 0 {
    return Script {
      splash: :wine,
      season: :summer,
      prop: :flowers,
      mood: :glad,
      omen: "Stiff new shoes, and far too many flowers. Someone is wrestling with a cork.",
      lines: [
        say(1, "I had a speech. It's in my other jacket."),
        say(0, "You haven't got another jacket, {groom.name}."),
        say(1, "Then I'll just say that I'm very glad. To {bride.name}!"),
      ],
      memoir: "{bride.name} came into flower, all in white, and {groom.name} was planted alongside. I was given champagne, and remember little else.",
      chronicle: "{bride.name} married {groom.name}, who moved in with one jacket.",
    }
  }

  Script {
    splash: :wine,
    season: :spring,
    is_night: true,
    prop: :cake,
    mood: :glad,
    omen: "The floor has been shaking with music for hours. A glass is set down, right on the edge.",
    lines: [
      say(0, "We're missing our own wedding."),
      say(1, "One minute more. I like this kitchen."),
      say(0, "That's lucky, {groom.name}. Nobody has ever got me out of it."),
    ],
    memoir: "{bride.name} wore frost in springtime, and leaned on {groom.name} as ivy does on a wall. Neither fell down.",
    chronicle: "{bride.name} married {groom.name}. The party ended up in the kitchen.",
  }
}

pub fn birth(mother: Role, baby: Role) -> Script {
  chronicle = "{mother.name} had a {baby.child()}, {baby.name}."
  season = baby.birthday.season
  match season {
    :spring => Script {
      splash: :suds,
      season,
      mood: :glad,
      chronicle,
      omen: "Something very small and very loud is being lowered into the sink.",
      lines: [
        say(2, "Are they meant to be that color?"),
        say(0, "Mind {baby.their()} head. There, {baby.name}. That's water."),
        deed("The baby kicks, and soaks everyone."),
      ],
      memoir: "{mother.name} had budded. They dipped {baby.name} in water, and {baby.name} woke at once and went bright red. So it's the same for them.",
    }
    :winter => Script {
      splash: :milk,
      season,
      is_night: true,
      prop: :bottle,
      chronicle,
      omen: "Slow steps go to and fro in the dead of night. Someone shakes a bottle over a wrist, and misses.",
      lines: [
        say(2, "What time is it?"),
        say(0, "Thursday, I think. Hush now, {baby.name}. Please."),
        say(2, "I'd be furious, if {baby.they()} weren't so well made."),
      ],
      memoir: "{mother.name} stood in the dark, begging {baby.name} to go dormant. I could have shown them how.",
    }
    :autumn => Script {
      splash: :tears,
      season,
      prop: :flowers,
      mood: :glad,
      chronicle,
      omen: "Everyone is walking on tiptoe. There's salt coming, but it's warm.",
      lines: [
        say(0, "Three weeks in that hospital, and now {baby.they()}'s home."),
        say(2, "I'm not crying. It's the onions."),
        say(0, "There aren't any onions. Say hello to the kitchen, {baby.name}."),
      ],
      memoir: "{mother.name} brought {baby.name} in, wrapped like a cutting. It rained indoors, from the tallest of them.",
    }
    :summer => Script {
      splash: :rain,
      season,
      mood: :glad,
      chronicle,
      omen: "The window is open to a warm shower. Something new is breathing, very fast.",
      lines: [
        say(0, "Listen, {baby.name}. That's rain. You'll be seeing a lot of it."),
        say(2, "That's your frown, exactly."),
        say(0, "It isn't mine. It gets handed down."),
      ],
      memoir: "{mother.name} put {baby.name} by the window to get the light. It's what I would have advised.",
    }
  }
}

pub fn death(mourner: Role, late: Role, nth: Int) -> Script {
  season = [Season.autumn, Season.winter, Season.spring][nth % 3]
  chronicle = "{late.name} died, aged {late.age_by(season)}."
  match season {
    :autumn => Script {
      splash: :tears,
      season,
      prop: :candle,
      mood: :sad,
      chronicle,
      omen: "The house is a footstep short. Someone has stood at the window for a very long time.",
      lines: [
        say(0, "I poured one too many again."),
        deed("The photograph is turned to face the light."),
        say(0, "There. You always did like to see who was coming."),
      ],
      memoir: "{late.name} had been pressed flat and put behind glass. {mourner.name} tried salt water. I wanted to say that it can take years, and one must be patient.",
    }
    :winter => Script {
      splash: :tea,
      season,
      prop: :flowers,
      mood: :sad,
      chronicle,
      omen: "The black shoes are out. A cup has gone cold in someone's hand, and is starting to tilt.",
      lines: [
        say(0, "Everyone said it was a lovely service."),
        say(0, "You'd have hated it. You'd have been in here, doing the dishes."),
        deed("Nobody sits in the chair by the stove."),
      ],
      memoir: "{late.name} had gone dormant, in a small frame. {mourner.name} talked to the frame all afternoon. I don't know why nobody thought of watering it.",
    }
    else => Script {
      splash: :tears,
      season,
      is_night: true,
      prop: :candle,
      mood: :sad,
      chronicle,
      omen: "Nobody has wound the clock. A forehead is resting against the pane.",
      lines: [
        say(0, "I found your list, in your coat. Bread, stamps, ring the dentist."),
        say(0, "I got the bread."),
        deed("The candle is left to burn."),
      ],
      memoir: "{late.name} kept perfectly still behind a little window, as I do. {mourner.name} seemed to take it hard. But it's only a dry spell, surely.",
    }
  }
}

pub fn distant_death(mourner: Role, late: Role) -> Script {
  season = Season.summer
  Script {
    splash: :tears,
    season,
    prop: :letter,
    mood: :sad,
    omen: "The telephone rang, and nobody has moved since. A drawer is being searched for something flat.",
    lines: [
      say(0, "I was going to write. I'd bought the stamp."),
      deed("The photograph is stood where the sun will find it."),
      say(0, "There. You're home now, at any rate."),
    ],
    memoir: "{late.name} had arrived, pressed flat, as flowers do in the post. {mourner.name} watered the table.",
    chronicle: "Word came that {late.name} had died, aged {late.age_by(season)}.",
  }
}

pub fn parting(leaver: Role, parent: Role) -> Script {
  Script {
    splash: :tea,
    season: :summer,
    prop: :boxes,
    omen: "Heavy things are bumping down the stairs. One last cup is being drunk in a hurry.",
    lines: [
      say(1, "Have you got sheets? Have you got a can opener?"),
      say(0, "I'm going four streets away."),
      say(1, "Take the can opener, {leaver.name}."),
    ],
    memoir: "{leaver.name} was ripe, and dropped off. {parent.name} stood with one leaf raised, long after there was any need.",
    chronicle: "{leaver.name} moved out, four streets away, and took the can opener.",
  }
}

pub fn quarrel(leaver: Role, parent: Role) -> Script {
  Script {
    splash: :tea,
    season: :autumn,
    is_night: true,
    prop: :suitcase,
    mood: :cross,
    omen: "Two voices are climbing over each other. The pane hums. A cup is about to be slammed down.",
    lines: [
      say(1, "Not under my roof, {leaver.name}."),
      say(0, "You've never once asked me what I want."),
      say(1, "If you go out of that door, don't trouble to come back."),
    ],
    memoir: "There was thunder between {leaver.name} and {parent.name}, with no rain to clear it. {leaver.name} blew away.",
    chronicle: "{leaver.name} quarreled with {parent.name}, and left that night. Neither could have said, later, how it began.",
  }
}

pub fn homecoming(returner: Role, parent: Role) -> Script {
  Script {
    splash: :tears,
    season: :winter,
    prop: :suitcase,
    mood: :glad,
    omen: "A step that the floor hasn't felt for years has stopped, just inside the door.",
    lines: [
      say(0, "I got your letter."),
      say(1, "You're thin, {returner.name}. Sit down. It's only soup."),
      say(0, "Soup's fine. Soup's just what I wanted."),
    ],
    memoir: "{returner.name} came in from the cold, very dry. {parent.name} applied soup, and I watched the color come back.",
    chronicle: "{returner.name} came home, with {parent.name}'s letter in {returner.their()} coat.",
  }
}

pub fn visit(visitor: Role, host: Role, absence: Absence) -> Script {
  (greeting, reply, chronicle) = match absence {
    :studying => (
      "Do I have to call you Doctor now?",
      "Only when you're ill.",
      "{visitor.name} came to visit, a doctor now, and was made to dry the dishes.",
    )
    :overseas => (
      "Twelve thousand miles, and you've brought the rain.",
      "I've missed it, if you can believe that.",
      "{visitor.name} flew back from New Zealand for a month, and found everything smaller.",
    )
    else => (
      "Four streets, and we never see you.",
      "I've brought the can opener back.",
      "{visitor.name} came to tea, and returned the can opener.",
    )
  }

  Script {
    splash: :tea,
    season: :spring,
    prop: :cake,
    mood: :glad,
    chronicle,
    omen: "The best cups are out. Someone steps over the loose board without being told.",
    lines: [
      say(1, greeting),
      say(0, reply),
      say(0, "Good grief, {host.name}. Is that the same moss?"),
    ],
    memoir: "{visitor.name} sat with {host.name} and looked at everything, and last of all at me. I had the odd feeling of being recognized.",
  }
}

pub fn last_day(keeper: Role, is_sold: Bool) -> Script {
  if is_sold {
    return Script {
      splash: :tears,
      season: :autumn,
      prop: :boxes,
      mood: :sad,
      omen: "The rooms have begun to echo. Someone has come back in for one last look.",
      lines: [
        say(0, "That's the meters read. That's everything."),
        say(0, "Eighty years. You'd think it would show more."),
        deed("She leaves the window open a crack, for the moss."),
      ],
      memoir: "{keeper.name} packed the whole room into boxes, and left me the window. I expect she'll be back. She always has been.",
      chronicle: "{keeper.name} handed in the keys. The new people mean to scrape the sill.",
    }
  }

  Script {
    splash: :wine,
    season: :autumn,
    is_night: true,
    prop: :cake,
    mood: :glad,
    omen: "Every chair is pulled up to the table. Someone is carrying a full glass toward me, on purpose.",
    lines: [
      say(0, "To the house. Eighty years, and the roof still leaks."),
      say(0, "And to our oldest resident."),
      deed("She tips a little onto the sill."),
    ],
    memoir: "{keeper.name} raised a glass, and they all turned and looked at me. I did the only thing I know how to do.",
    chronicle: "{keeper.name} gave a supper for the house's eightieth year. Someone drank to the moss.",
  }
}
