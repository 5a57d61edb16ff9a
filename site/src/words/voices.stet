// What the other buyers say in a deal.
import ../rules/people { Person }

pub fn on_buying_from_player(buyer: Person, amount: Str) -> Text {
  match buyer {
    :dealer => "{amount}, and no need to wrap it. You have an eye, dear. Do come and see me if you ever want a job."
    :nurse => "{amount}? You're sure? Thank you. I've been on nights for a month, and there's nothing at home but the kettle."
    :boy => "For real? That's {amount}, it's all there, I counted it twice. Wait till it's up in the tree house!"
    :you | :amos => panic("only another buyer buys from the player")
  }
}

// `has_story` is whether the player has passed on what Amos told them about the thing.
pub fn on_selling_to_player(seller: Person, amount: Str, has_story: Bool) -> Text {
  match (seller, has_story) {
    (:dealer, false) => "{amount}. It would be double that in my window, dear, so you may thank me."
    (:dealer, true) =>
      "How touching. They all have a story, dear. I have them printed on little cards. {amount}."
    (:nurse, false) =>
      "I'd sort of set my heart on it. But {amount} is a week of lunches, so go on."
    (:nurse, true) => "He told you that? I hear a lot of those, on nights. It should be with somebody who knows. Call it {amount}."
    (:boy, false) => "It's {amount} now. My sister says that's called business."
    (:boy, true) => "Whoa. I didn't know it was a sad one. You can have it for {amount}, if you promise to be nice to it."
    (:you | :amos, _) => panic("only another buyer sells to the player")
  }
}
