// Sends a photo or a PDF that came with a reply, to whoever may read that reply.
import calls
import server/backend { Request }
import server/backend_uploads { SavedFile }
import server/http
import ./access
import ./state { database }

// `place` is the file's position in the reply.
pub fn send(
  caller: http.SignedIn<Text>,
  edit out: http.Stream,
  request: Request,
  line_id: Str,
  number: Int,
  place: Int,
) {
  folder = database.upload_folder()
  backend_uploads.send(request, caller, database.state(), folder, edit out, (db, user) => {
    closed = access.closed_question(db, user, line_id, number) else fail calls.not_found()
    :replied(reply) = closed.outcome else fail calls.not_found()
    file = reply.files.get(place) else fail calls.not_found()
    SavedFile { ..file, name: safe_name(file) }
  })
}

// A file is only known by its first bytes, which a script can have too, and a computer opens it by
// its name. So the name has to end in its type, and be short enough that nothing cuts that off.
pub fn safe_name(file: SavedFile) -> Text {
  name = file.name.first_bytes(200)
  type_name = file.media_type.cut('/').1 else panic("a media type has a slash")
  lower = name.lower_ascii()
  is_true = lower.ends_with(".{type_name}") or (type_name == "jpeg" and lower.ends_with(".jpg"))
  if is_true { Text(name) } else { "{name}.{type_name}" }
}
