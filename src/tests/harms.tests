// The ways in which the engine's tests and the command's both spoil a sorted file.
import io

pub type Harm = bad_block | bad_index | cut_short | missing

pub fn Harm.apply_to(self, folder: io.Folder, name: Str) {
  var contents = folder.read(name)
  match self {
    :bad_block => contents[0] ^= 1
    :bad_index => contents = copy "no index".bytes
    :cut_short => contents.truncate(10)
    :missing => return folder.remove(name)
  }

  folder.save(name, contents)
}
