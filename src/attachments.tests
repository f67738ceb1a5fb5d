import calls { Upload, Uploads }
import test_tabs { css }
import server/scenarios { anonymous, kill, start }
import ../share/answer { Answer }
import ./helpers
import ./history
import ./main { play }
import ./office { Office }
import ./replies
import ./samples { address }
import ./users { joined }

with scenarios, test_tabs

test "a document is answer enough, and only those who may read the reply can fetch it" {
  play(() => {
    office = Office(limit: 1)
    office.ask(["Please send your tenancy agreement."])
    (bo, tab) = (office.helper("bo"), office.ann.open_tab("/"))
    tab.add_file("tenancy.pdf", "application/pdf", "%PDF-1.7 Rent is 540".bytes)
    tab.click("Add a photo or a document")
    tab.type("Up to 3 photos or PDFs, of 10 MB each", "tenancy.pdf")
    tab.click("Send reply")
    expect tab.is_visible("Nothing to answer")

    path: Text = "/files/{office.line_id}/1/0"
    expect office.tia.open_tab("/claimants/{office.line_id}").attribute("tenancy.pdf", "href")
      == path
    kill()
    start([])
    for reader in [copy office.ann, copy office.tia, copy bo] {
      expect reader.get(path).contains("Rent is 540")
    }

    office.ann.send(Server.helpers.remove(address("bo")))
    expect bo.get(path).status() == 404 and joined("mal").get(path).status() == 404
    expect anonymous().get(path).status() == 401
    expect office.ann.get("/files/{office.line_id}/1/{each(1, -1)}").status() == 404
  })
}

test "a file that isn't a photo or a PDF is refused, whatever it's called" {
  play(() => {
    office = Office(limit: 1)
    office.ask(["Please send your tenancy agreement."])
    tab = office.ann.open_tab("/")
    tab.add_file("tenancy.pdf", "application/pdf", "<script>".bytes)
    tab.click("Add a photo or a document")
    tab.type("Up to 3 photos or PDFs, of 10 MB each", "tenancy.pdf")
    tab.click("Send reply")
    expect tab.has_text(css("form"), "We can only take photos (JPEG or PNG) and PDFs.")
    expect office.numbers() == ([1], [])
  })
}

// Has Ann answer her first question with just this file.
fn send_file(office: Office, name: Str, bytes: [u8]) {
  file = Upload<10_000_000> {
    client_file_name: name,
    client_content_type: "text/plain",
    bytes: copy bytes,
  }

  office.ann.send(Server.replies.send(office.line_id, 1, Answer {}, Uploads { files: [file] }))
}

test "a script that begins like a PDF doesn't reach staff as a script" {
  play(() => {
    office = Office(limit: 1)
    office.ask(["Please send your tenancy agreement."])
    send_file(office, "tenancy.bat", "%PDF-1.7\r\ndel *.*")
    download = office.sam.get("/files/{office.line_id}/1/0")
    expect download.header("content-disposition").ends_with("tenancy.bat.pdf")
  })
}

type Sample = pdf | png | jpeg | gif | webp

table Sample.first_bytes(self) -> List<u8> {
  :pdf  => concat(["%PDF-1.7"])
  :png  => [0x89, 'P', 'N', 'G', 0x0d, 0x0a, 0x1a, 0x0a]
  :jpeg => [0xff, 0xd8, 0xff, 0xe0]
  :gif  => concat(["GIF89a"])
  :webp => concat(["RIFF0000WEBPVP8 "])
}

// A computer goes by a file's name when it's opened.
fn Sample.is_opened_by(self, name: Str) -> Bool {
  ending = name.lower_ascii().cut_last('.').1.map(it => Text(it))
  ending == @name or (self is :jpeg and ending == "jpg")
}

type Ending = no_ending | bat | html | pdf | png | jpg | jpeg

test "whatever a file was called, it's listed and downloaded as the photo or PDF that it is" (
  sample: Sample,
  stem: Text,
  padding: u8,
  ending: Ending,
) {
  // A scene's client can't send these in a name.
  if stem.bytes.any(it => it is 0..=31 | 127 | '\\' | '%') { return }
  play(() => {
    office = Office(limit: 1)
    office.ask(["Please send your tenancy agreement."])
    name: Text =
      "a{stem}{"x".repeat(padding)}{if ending is :no_ending { "" } else { ".{ending.name}" }}"
    send_file(office, name, sample.first_bytes())

    download = office.sam.get("/files/{office.line_id}/1/0")
    expect download.header("content-type").ends_with(sample.name)
    expect sample.is_opened_by(download.header("content-disposition"))
    past = office.ann.send(Server.history.mine())
    expect past[0].ending is :replied(reply) and sample.is_opened_by(reply.files[0].name)
  })
}
