// What can be seen of each thing, and what Amos says when he's asked about it.
import ../rules/things { Thing }

// Each of these hints at both of the thing's memories, and at its own story's first.
pub table look(thing: Thing) -> Str {
  :bed        => "Old flour is caked in the scrollwork. Someone has lately tied a sickroom bell to one post."
  :cot        => "A pharmacy receipt from January is caught in the canvas, with a good deal of sand."
  :quilt      => "Every patch was cut from a party dress. One corner has been chewed by somebody small."
  :armchair   => "A timecard is lost down the side, never punched. There's crayon under the left arm."
  :rocker     => "A teething ring hangs from one arm. A broken spindle was replaced with a mill bobbin."
  :stool      => "It has a row of notches and a child's thumbprint. The seat is stamped KAMINSKI'S BREAD."
  :dinette    => "A union leaflet is folded under the short leg. Long division is pressed into the top."
  :treadle    => "The drawer is full of millhands' unpaid tickets, all from one year, and a few sequins."
  :trunk      => "The label says “Care of the bakery, upstairs.” A fishing license is tacked inside."
  :lamp       => "A dance card hangs from the pull chain. The cord was mended with baker's twine."
  :lantern    => "There are dried mayflies in the globe. A layoff notice, folded small, keeps it from rattling."
  :moon       => "A child's night-light, with a J in nail polish. A hospice label is stuck to the plug."
  :china      => "Two plates still sit on a sickbed tray. The card says “From the boys in the band.”"
  :pot        => "It smells faintly of rye, and is far too big for two. The lid says MILL RELIEF KITCHEN."
  :percolator => "It's black from campfires, with pine pitch on the handle. A bread token rattles inside."
  :records    => "A foxtrot is still on the turntable. The volume has been taped at a bedside hush."
  :painting   => "Two specks in a red rowboat. It's painted on the back of a poster for the Legion Hall dance."
  :lemon      => "It has one lemon, and instructions in a hand that had begun to shake. Shore pebbles ring the pot."
}

// Each story holds the clue to which use he would like, and which would hurt.
pub table story(thing: Thing) -> Text {
  :bed        => "Our first place was over Kaminski's bakery. It took us till midnight to get that up the stairs, "
    + "and the ovens lit at four, so the floor was warm as a cat. We were late for everything that year. "
    + "Ida said a bed you hop out of is a bed wasted."
  :cot        => "When she couldn't be left, I set that up beside her. Eleven weeks. I learned to wake at the sound "
    + "of her not turning over. It was made for sleeping under stars, you know. I'd hate for it to spend "
    + "the rest of its life indoors, waiting on bad news."
  :quilt      => "Those are her dancing dresses. The green is the night we met. I stood on the hem. When they wore "
    + "out she cut them up, and said they'd done enough waiting along walls. She couldn't abide a thing "
    + "that was only there to be looked at."
  :armchair   => "The mill shut on a Friday. I sat down in that on Saturday and stayed five months, and wouldn't "
    + "see a soul. Then one morning Ida gave my chair to the meter reader, and coffee with it, and I had to "
    + "stand there and be company. It's a bad chair to be alone in."
  :rocker     => "Josie had the colic from Easter to July. I took the two o'clock shift, and that chair squeaked on "
    + "every backswing. So I oiled it, and she screamed for three nights, till I washed the oil out. "
    + "She's fifty-four now. She still sleeps best on trains."
  :stool      => "Josie dragged that everywhere. Ida's rule was that anything she could reach, she could try, so we "
    + "ate some terrible cakes. There's a notch for each. People keep telling me it would look sweet "
    + "with a plant on it. It's for getting at things."
  :dinette    => "The year the mill shut, half the street ate there. Nobody had anything, so everybody brought it. "
    + "Fourteen of us, once. Every burn on that top is somebody's casserole. I can put a name to each, "
    + "and I'm the only one left who can."
  :treadle    => "With the mill shut, that machine was our whole living. Ida turned collars till one in the morning, "
    + "and I fell asleep to the treadle. Half of them never paid, and she never asked. She oiled it every "
    + "month to the last. She said a machine knows when it's been retired."
  :trunk      => "All we owned went up the bakery stairs in that, and then it was the table. We kept it empty on "
    + "purpose. Ida said that as long as the trunk was empty, we could be in Lisbon by Tuesday. "
    + "We never went. It was nice being able to."
  :lamp       => "Her father lit that in the front window on dance nights, and sat under it with his watch out. When "
    + "we married he carried it over himself and said, now you wait up. And I did, for sixty years. "
    + "It was never for seeing by. It's for being seen from the street."
  :lantern    => "At the lake we'd row out after dark with that in the bow. Ida called it going to see the middle. "
    + "Later on we had to use it in earnest, when they cut the power, and she never liked it so well "
    + "again. She said being needed spoils a thing."
  :moon       => "Josie was scared of the dark, and ashamed of it, so Ida told her the lamp was for me. I went along "
    + "with that for nine years. Then this spring I plugged it in again, and do you know, it was for me. "
    + "There's no age when you're done needing one."
  :china      => "We saved it for best. Sixty years, and nothing was ever quite best enough. Then in January she "
    + "said, Amos, get down the good plates, and we had breakfast off them every day for five weeks. "
    + "She was so angry about how nice it was."
  :pot        => "Mrs. Kaminski sent that up from the bakery full of soup, our first night. Well, you never return a "
    + "pot empty. So down it went with stew, and up it came with dumplings, and that went on for "
    + "thirty years. It just happened to be our turn when she died."
  :percolator => "First one up at the lake made the coffee, and took it down to the dock. It's terrible coffee. It "
    + "takes twenty minutes, and you have to stand there and look at the water. I have the quick kind "
    + "now. I don't know what people do with the twenty minutes."
  :records    => "When the Legion Hall closed, we rolled back the rug and kept going. Every Saturday. Those records "
    + "are scratched to pieces from me bumping the table. At the end she couldn't stand, so I put it on "
    + "low and danced her hand around on the blanket."
  :painting   => "Ida's only picture. She took one lesson, painted the lake, and said, well, that's that said. The "
    + "hills are wrong and we look like two raisins. A man once called it important folk art, very "
    + "solemn, and she never had him to supper again."
  :lemon      => "She grew it from a pip. Nineteen years, and not one lemon. Then last winter it flowered by her bed, "
    + "and she made me promise not to be sentimental about the fruit. That's it there. "
    + "I can't pick it. Somebody has got to."
}

pub fn names_ida(thing: Thing) -> Bool { story(thing).contains("Ida") }

expect Thing.all.filter(names_ida)
  == [:bed, :armchair, :stool, :treadle, :trunk, :lantern, :moon, :painting]
