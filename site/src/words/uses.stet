// What the player can say that each thing is for, and what comes of saying it.
import random
import ../rules/lot { Use }
import ../rules/things { Thing }

// `sequel` is told in the ending, if the thing went home with the player.
pub data Wording { said: Text, reply: Text, sequel: Text }

pub table wording(thing: Thing, use: Use) -> Wording {
  :bed        | :fond  => Wording {
    said: "Sleeping late on Sundays",
    reply: "Till noon, if you can manage it. Oh, she'd have liked you.",
    sequel: "On Sundays you stay in it until noon, on principle.",
  }
  :bed        | :plain => Wording {
    said: "Getting up off the floor",
    reply: "Well, it'll do that. About two feet.",
    sequel: "It keeps you two feet off the floor, as promised.",
  }
  :bed        | :sore  => Wording {
    said: "Resting up for an early start",
    reply: "Up and out, is it? Seems a waste of a good bed.",
    sequel: "You set the alarm for six, and feel faintly judged.",
  }
  :cot        | :fond  => Wording {
    said: "Summer nights on the roof",
    reply: "The roof! Yes. Get it rained on, would you?",
    sequel: "In July you haul it up to the roof, and it gets rained on.",
  }
  :cot        | :plain => Wording {
    said: "Making do until I have a bed",
    reply: "It's had practice at making do.",
    sequel: "It's only until you have a bed. That was some time ago.",
  }
  :cot        | :sore  => Wording {
    said: "Having handy if someone's ill",
    reply: "It's done enough of that. We both have.",
    sequel: "It waits, folded, for bad news. You don't like to look at it.",
  }
  :quilt      | :fond  => Wording {
    said: "Picnics, and spilling things",
    reply: "Spill something on the green one. She'd want it to get out.",
    sequel: "It has a grass stain now, on the green patch.",
  }
  :quilt      | :plain => Wording {
    said: "Keeping the heating bill down",
    reply: "It's warm enough. Satin mostly isn't, but there's a lot of it.",
    sequel: "It keeps the heating bill down, and slides off every night.",
  }
  :quilt      | :sore  => Wording {
    said: "Hanging on the wall, as art",
    reply: "Along a wall. After all that.",
    sequel: "It's much admired. It looks as if it's waiting to be asked.",
  }
  :armchair   | :fond  => Wording {
    said: "Offering to whoever drops in",
    reply: "And you stand there and be company. That's right. That's how it's done.",
    sequel: "Guests get it. You've learned to be company standing up.",
  }
  :armchair   | :plain => Wording {
    said: "Putting my shoes on",
    reply: "It's a lot of chair for that, but all right.",
    sequel: "You put your shoes on in it, and are sometimes late as a result.",
  }
  :armchair   | :sore  => Wording {
    said: "Shutting out the world",
    reply: "It's very good for that. I wish you wouldn't.",
    sequel: "It's very good for shutting out the world. You see what he meant.",
  }
  :rocker     | :fond  => Wording {
    said: "Nights when I can't sleep",
    reply: "Two o'clock, about. It'll talk to you the whole time.",
    sequel: "At two in the morning it squeaks on the backswing, and you sleep.",
  }
  :rocker     | :plain => Wording {
    said: "Reading by the window",
    reply: "You'll lose your place, but it's pleasant.",
    sequel: "You read in it, and keep losing your place.",
  }
  :rocker     | :sore  => Wording {
    said: "Restoring till it's like silk",
    reply: "You'd oil it. Yes, I suppose anyone would.",
    sequel: "You oiled it. It's perfectly silent, and you never sit in it.",
  }
  :stool      | :fond  => Wording {
    said: "Reaching what I shouldn't",
    reply: "Ha! Then you'd better start your own row of notches.",
    sequel: "There's a new notch in it. The cake was terrible.",
  }
  :stool      | :plain => Wording {
    said: "Sitting on while pasta boils",
    reply: "It's low, but so is a stove, I suppose.",
    sequel: "You sit on it with your knees up, and watch the pasta.",
  }
  :stool      | :sore  => Wording {
    said: "Showing off a nice fern",
    reply: "A fern. They all say a fern.",
    sequel: "The fern looks sweet on it. The top shelf stays out of reach.",
  }
  :dinette    | :fond  => Wording {
    said: "Feeding more people than fit",
    reply: "Fourteen's the record. You write and tell me if you beat it.",
    sequel: "You've had nine around it so far. One of the burns is new.",
  }
  :dinette    | :plain => Wording {
    said: "A desk, mostly",
    reply: "It's seen long division. It'll cope.",
    sequel: "It's a desk. Old long division comes through on your letters.",
  }
  :dinette    | :sore  => Wording {
    said: "Refinishing, good as new",
    reply: "That'd take off the burns. That's Marge Dudek you'd be sanding.",
    sequel: "You sanded it smooth. It could be anybody's table.",
  }
  :treadle    | :fond  => Wording {
    said: "Learning to mend my clothes",
    reply: "Start with collars. And oil it monthly, it'll know if you don't.",
    sequel: "You've turned one collar, badly. You oil it every month.",
  }
  :treadle    | :plain => Wording {
    said: "Eating breakfast at",
    reply: "Mind the needle with your toast.",
    sequel: "You eat breakfast at it, pedaling absently.",
  }
  :treadle    | :sore  => Wording {
    said: "Giving it a well-earned rest",
    reply: "Retired, then. Like the rest of us. It won't thank you.",
    sequel: "It stands idle and handsome. The wheel has begun to stick.",
  }
  :trunk      | :fond  => Wording {
    said: "Nothing. I'd keep it empty",
    reply: "Then you could be in Lisbon by Tuesday. Send me a card.",
    sequel: "It's empty. You could be in Lisbon by Tuesday.",
  }
  :trunk      | :plain => Wording {
    said: "Putting my feet up on",
    reply: "It's the right height. We found that too.",
    sequel: "It's just the right height for feet.",
  }
  :trunk      | :sore  => Wording {
    said: "Storing all I can't throw out",
    reply: "You'll never lift it again. That's how it starts.",
    sequel: "It's full, and you couldn't move it if you tried.",
  }
  :lamp       | :fond  => Wording {
    said: "Leaving on in the window",
    reply: "Then somebody'll always know which one is yours. Now you wait up.",
    sequel: "It stands in the window. Friends find your place by it.",
  }
  :lamp       | :plain => Wording {
    said: "Reading in bed",
    reply: "It's a poor light, but you've young eyes.",
    sequel: "It's a poor light to read by, and you read by it.",
  }
  :lamp       | :sore  => Wording {
    said: "Brightening a dark back corner",
    reply: "In the back. Where nobody coming home could see it.",
    sequel: "It lights a corner. From the street, your window is dark.",
  }
  :lantern    | :fond  => Wording {
    said: "Night walks, for no reason",
    reply: "Going to see the middle. Yes. There's always a middle of something.",
    sequel: "Some nights you take it out to see the middle of the park.",
  }
  :lantern    | :plain => Wording {
    said: "Lighting the supper table",
    reply: "It smokes a bit. You get to like it.",
    sequel: "It smokes a little at supper. You've got to like it.",
  }
  :lantern    | :sore  => Wording {
    said: "Being ready for emergencies",
    reply: "Very sensible. That's just what spoiled it.",
    sequel: "It's ready for an emergency, and hasn't been lit since.",
  }
  :moon       | :fond  => Wording {
    said: "Me. I don't like the dark",
    reply: "No. Nor do I. Thank you for saying so.",
    sequel: "It's on every night, and you don't say it's for anyone else.",
  }
  :moon       | :plain => Wording {
    said: "Finding the bathroom at night",
    reply: "It's saved my shins more than once.",
    sequel: "It has saved your shins more than once.",
  }
  :moon       | :sore  => Wording {
    said: "Saving for a child, someday",
    reply: "For a child. Yes. I suppose a grown person looks foolish with it.",
    sequel: "You're saving it. Some nights you nearly plug it in.",
  }
  :china      | :fond  => Wording {
    said: "Toast",
    reply: "Toast! Tomorrow, mind. Don't wait for good bread.",
    sequel: "You have toast off it daily, and have broken one saucer.",
  }
  :china      | :plain => Wording {
    said: "Having plates that match",
    reply: "They do match. It's about all they ever did.",
    sequel: "Your plates match, which impresses your mother.",
  }
  :china      | :sore  => Wording {
    said: "Special occasions",
    reply: "There aren't any. I'm sorry, but we waited, and there aren't.",
    sequel: "It's kept for best. Nothing has been quite best enough.",
  }
  :pot        | :fond  => Wording {
    said: "Taking soup to the neighbors",
    reply: "Then it's your turn. And don't you let them send it back empty.",
    sequel: "It went downstairs full of soup, and came back with dumplings.",
  }
  :pot        | :plain => Wording {
    said: "Boiling spaghetti",
    reply: "It'll boil a great deal of spaghetti.",
    sequel: "It boils far more spaghetti than you meant it to.",
  }
  :pot        | :sore  => Wording {
    said: "A week of dinners for one",
    reply: "I've tried that. By Thursday you can hear yourself chew.",
    sequel: "It makes a week of dinners. You haven't met the neighbors.",
  }
  :percolator | :fond  => Wording {
    said: "Slow mornings, doing nothing",
    reply: "Find some water to look at. A gutter will do.",
    sequel: "It takes twenty minutes. You look at the rain in the gutter.",
  }
  :percolator | :plain => Wording {
    said: "Boiling water, mainly",
    reply: "It'll taste of coffee whatever you do.",
    sequel: "Everything you boil in it tastes a little of a campfire.",
  }
  :percolator | :sore  => Wording {
    said: "A quick cup on my way out",
    reply: "Quick. No, you'll only end up cross with it.",
    sequel: "It's never ready when you are. You buy coffee on the way.",
  }
  :records    | :fond  => Wording {
    said: "Dancing badly in the kitchen",
    reply: "Badly's the only way I know. Bump the table for me.",
    sequel: "You dance on Saturdays. There's a fresh scratch on the foxtrot.",
  }
  :records    | :plain => Wording {
    said: "Something on while I work",
    reply: "It skips, but I expect so do you.",
    sequel: "It plays while you work, and skips where he bumped the table.",
  }
  :records    | :sore  => Wording {
    said: "Starting a mint collection",
    reply: "Mint. You won't want ours, then. They've been enjoyed.",
    sequel: "Your records are spotless. You walk softly when they're on.",
  }
  :painting   | :fond  => Wording {
    said: "Making me laugh",
    reply: "I'm the raisin on the left. She'd be so pleased.",
    sequel: "It makes you laugh most mornings. He's the raisin on the left.",
  }
  :painting   | :plain => Wording {
    said: "Covering a crack in the wall",
    reply: "That's what it did here.",
    sequel: "It covers the crack nicely.",
  }
  :painting   | :sore  => Wording {
    said: "Honoring a real artist",
    reply: "Oh, dear. You wouldn't have been asked to supper again.",
    sequel: "Visitors study it gravely. Nobody mentions the raisins.",
  }
  :lemon      | :fond  => Wording {
    said: "Lemonade",
    reply: "Good. Don't tell me when. And plant a pip.",
    sequel: "The lemon made one small glass. A pip is coming up in a cup.",
  }
  :lemon      | :plain => Wording {
    said: "A bit of green indoors",
    reply: "It's green, all right. It had nineteen years' practice.",
    sequel: "It's a bit of green. It may flower again in nineteen years.",
  }
  :lemon      | :sore  => Wording {
    said: "Keeping just as it is, always",
    reply: "That's what I've been doing. It's just what she said not to.",
    sequel: "You never picked the lemon. It went brown on the branch.",
  }
}

// The uses are shuffled, so that a use's place in the list says nothing about how he'll take it.
pub fn choices(thing: Thing, saturday: u32) -> List<Use> {
  var uses: List<Use> = [:fond, :plain, :sore]
  var rng = random.stream(saturday, Int(thing))
  rng.shuffle(edit uses)
  uses
}

test "every use is offered, and the fond one isn't always in the same place" {
  for thing in Thing.all { expect Set.of(choices(thing, 1)).size == 3 }
  expect Set.of(Thing.all.map(thing => choices(thing, 1).find(:fond))).size == 3
}
