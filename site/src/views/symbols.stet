// The small pictures that several views share.
import icons { Icon }
import ../rules/cupboards { Cupboard }
import ../rules/guest { Stars }
import ../rules/score { Sticker }
import ../rules/vehicles { Kind }

pub view KindIcon(kind: Kind) {
  match kind {
    :motorcycle => <Icon name={icons.motorbike}/>
    :roadster | :car => <Icon name={icons.car}/>
    :bus => <Icon name={icons.bus}/>
    :milk_truck => <Icon name={icons.milk}/>
    :wedding => <Icon name={icons.heart}/>
  }
}

pub view MoodIcon(stars: Stars) {
  match stars {
    5 => <Icon name={icons.laugh}/>
    4 => <Icon name={icons.smile}/>
    3 => <Icon name={icons.meh}/>
    2 => <Icon name={icons.frown}/>
    else => <Icon name={icons.angry}/>
  }
}

pub view ItemIcon(cupboard: Cupboard) {
  match cupboard {
    :teacups => <Icon name={icons.coffee}/>
    :eggs => <Icon name={icons.egg}/>
    :pans => <Icon name={icons.cooking_pot}/>
  }
}

pub view StickerBadge(sticker: Sticker, is_earned: Bool) {
  live outcome = if is_earned { "earned" } else { "not earned" }

  <span
    class="sticker {sticker.name}"
    class.missing={not is_earned}
    role="img"
    aria-label="{sticker.label}: {@outcome}"
  >
    match sticker {
      :courtesy => <Icon name={icons.hand}/>
      :daylight => <Icon name={icons.sunset}/>
      :intact => <Icon name={icons.coffee}/>
    }
  </span>
}
