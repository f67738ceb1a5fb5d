// Sends a photo or a PDF that came with a reply, to whoever may read that reply.
import calls
import server/backend { Request }
import server/backend_uploads
import server/http
import ./access
import ./state { database }

// `place` is the file's position in the reply.
pub fn send(
  caller: http.SignedIn<Text>,
  edit out: http.Stream,
  request: Request,
  line_id: Str,
  number: Int,
  place: Int,
) {
  folder = database.upload_folder()
  backend_uploads.send(request, caller, database.state(), folder, edit out, (db, user) => {
    closed = access.closed_question(db, user, line_id, number) else fail calls.not_found()
    :replied(reply) = closed.outcome else fail calls.not_found()
    reply.files.get(place) else fail calls.not_found()
  })
}
