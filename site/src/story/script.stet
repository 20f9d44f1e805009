// Each contact's scenes, in order. The nth message that's sent to a contact answers their nth
// scene.
import ./boss
import ./mom
import ./scene { Contact, Day, Scene }
import ./sweetheart
import ./timetable { big_scene, scene_count }

pub fn scenes(contact: Contact) -> [Scene] {
  // There's one from last week, one for each day, and then the big one.
  claim result.size == scene_count()
  claim every at, scene in result { Int(scene.day) == min(at, Int(Day.sunday)) }
  claim every at, scene in result { scene.question.is_the_big_one() == (at == big_scene()) }
  claim every scene in result { scene.hoped_for != :dodge }
  claim every scene in result {
    scene.recalls.all(recall => Int(recall.day) < Int(scene.day))
  }

  match contact {
    :boss => boss.scenes
    :mom => mom.scenes
    :sweetheart => sweetheart.scenes
  }
}
