// How each room turned out, taken as a whole.
import ../rules/sale { Sale }
import ../rules/things { Need }

pub data Summary { title: Text, text: Text }

pub fn your_room(sale: Sale) -> Summary {
  met = sale.needs_met()
  lacks = Need.all.filter(need => not met.has(need)).map(need => "{doing_without(need)}")
  title = match met.size {
    0 => "Four walls"
    1..=3 => "A start"
    4..=5 => "Nearly a home"
    else => "A home"
  }

  Summary {
    title,
    text: if lacks.is_empty() { "It has everything that it needs." } else { lacks.join(" ") },
  }
}

table doing_without(need: Need) -> Str {
  :sleep   => "You sleep on your coat."
  :seat    => "You sit on the floor."
  :surface => "You eat over the sink."
  :light   => "You go to bed when it gets dark."
  :kitchen => "You live on things that come in their own bag."
  :joy     => "There's nothing here that you'd run back in for."
}

pub fn his_room(sale: Sale) -> Summary {
  match sale.things_in(:home(:amos)).size {
    0 => Summary {
      title: "A clean break",
      text: "Everything went, just as the sign said. He has a suitcase and her photograph, and it's very tidy.",
    }
    1..=2 => Summary {
      title: "Something to look at",
      text: "He meant to bring nothing but her photograph. He's glad that he didn't manage it.",
    }
    3..=5 => Summary {
      title: "A room that knows him",
      text: "It took Josie two trips. When he wakes in the night, he can tell whose room it is.",
    }
    else => Summary {
      title: "The whole house, in one room",
      text: "He has to go sideways to reach the window. Josie says it's a hazard, and stays for hours.",
    }
  }
}
