// Each contact's scenes, in order. The nth message that's sent to a contact answers their nth
// scene.
import ./boss
import ./mom
import ./scene { Contact, Scene }
import ./sweetheart

pub fn scenes(contact: Contact) -> [Scene] {
  match contact {
    :boss => boss.scenes
    :mom => mom.scenes
    :sweetheart => sweetheart.scenes
  }
}
