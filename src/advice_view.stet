// The two lines below the map, which say what the stairs need and what to do about it.
import extra/term_ui as ui
import extra/tui { Run, Style }
import ./advice { Advice, advise }
import ./game { Game }
import ./narration { effect_list }
import ./styles { bad, faint, good, insight }

pub fn lines(game: Game) {
  ui.styled_text([
    Run { text: "The stairs need ", style: faint },
    Run { text: effect_list(game.cellar.needs), style: insight },
  ])

  (words, style) = wording(advise(game))
  ui.label(words, style: style)
}

fn wording(advice: Advice) -> (Text, Style) {
  match advice {
    :go => ("The way is open!", good)
    :sip(potion, none) => ("Sip {potion.recipe()} when you're close.", good)
    :sip(potion, some(:may_faint)) => ("Sipping {potion.recipe()} may make you faint.", bad)
    :sip(potion, some(:will_faint)) => ("Sipping {potion.recipe()} will make you faint.", bad)
    :mix => ("You have the ingredients. Now mix them.", good)
    :experiment => ("Try your bottles to learn what's in them.", faint)
    :search => ("Look for more bottles.", faint)
    :mix_to_learn => ("Mix something new, and try that.", faint)
    :strongbox => ("The strongbox may have what you need.", bad)
    :stuck => ("You're stuck, with no sand. q gives up.", bad)
    :out_of(effect) => ("You're out of {effect.name}. Press r to go back.", bad)
    :cannot_mix => ("Nothing will mix. Press r to go back.", bad)
  }
}
