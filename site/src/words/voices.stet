// What the other buyers say in a deal.
import ../rules/people { Person }

pub fn on_buying(buyer: Person, amount: Str) -> Text {
  match buyer {
    :dealer => "{amount}, and no need to wrap it. You have an eye, dear. Do come and see me if you ever want a job."
    :nurse => "{amount}? You're sure? Thank you. I've been on nights for a month, and there's nothing at home but the kettle."
    :boy => "For real? That's {amount}, it's all there, I counted it twice. Wait till it's up in the tree house!"
    :you | :amos => panic("only another buyer buys from the player")
  }
}
