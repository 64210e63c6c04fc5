// The notice that a first visit opens on. It's made up, and has some mistakes to find.
import ./notice { Notice }
import ./pair { Approval }
import ./reading/directory { Directory }
import ./section { Section }

const title = "Spring weight restrictions on Route 134"
const instructions = "Call 506-555-0142 or write to permits@example.ca. Allow ten business days."

const texts: [(Section, Str, Str)] = [
  (:title, title, "Restrictions de poids printanières sur la route 134"),
  (
    :places,
    "Kent County, within 2.5 km of the Northumberland Strait",
    "Comté de Kent, à moins de 2,5 km du détroit de Northumberland",
  ),
  (
    :deadlines,
    "Restrictions apply from March 8 to May 16, 2027.\n"
      + "Ask for a permit by 4:30 p.m. on Friday, February 26, 2027.",
    "Les restrictions s’appliquent du 8 mars au 16 mai 2027.\n"
      + "Demandez un permis avant 14 h 30 le vendredi 26 février 2027.",
  ),
  (
    :fees,
    "Single trip: $62.50\nFull season: $1,250\nLate applications cost 15% more.",
    "Trajet simple : 62,50 $\nSaison complète : 1,250 $\nLes demandes tardives sont majorées de 15 %.",
  ),
  (
    :instructions,
    instructions,
    "Composez le 506 555-0142 ou écrivez à permis@example.ca. Prévoyez dix jours ouvrables.",
  ),
]

pub fn example_notice(id: Int, now: Moment) -> Notice {
  directory = Directory([])
  var notice = Notice(id)
  for (section, english, french) in texts {
    notice.write(section, :english, english, directory)
    notice.write(section, :french, french, directory)
  }

  notice.write(:instructions, :english, "{instructions} Keep the permit in the vehicle.", directory)
  approval = Approval { texts: notice.pair(:title).texts, reviewer: "", at: now }
  if not notice.approve(:title, approval, directory) { panic("the example's title is refused") }
  notice
}

pub fn is_example(notice: Notice) -> Bool { notice.pair(:title).texts.english == title }
