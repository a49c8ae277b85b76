// What can come of an action, which the log then puts into words.
import ./action { Refusal }
import ./creature { Creature, Species }
import ./fixture { FixtureKind, Reward }
import ./law { Observation, Trait }
import ./notebook { Lesson }
import ./potion { Potion }
import ./satchel { Bottle }

pub type Event =
  | refused(Refusal)
  | arrived(depth: Size)
  | found(Bottle)
  | tried(Trial)
  | mixed(Potion, Potion)
  | rewarded(Reward)
  | swatted(Creature)
  | slipped_past(Species)
  | bitten_by(Species)
  | missed_by(Species)
  | wore_off
  | found_wine
  | fainted
  | went_back
  | took_back

// A sip, a splash or a pour, and what it taught her.
pub data Trial { subject: Subject, observation: Observation, lesson: Lesson }

// Who or what a potion is tried on.
pub type Subject = apprentice | creature(Species) | fixture(FixtureKind)

// The traits in which a change would show.
pub fn Subject.watched(self) -> List<Trait> {
  claim Trait.all.count(each => result.has(each)) == if self is :apprentice { 4 } else { 2 }

  match self {
    :apprentice => Trait.all
    :creature(species) => copy species.watched
    :fixture(kind) => copy kind.watched
  }
}
