import calls { Upload, Uploads }
import test_tabs { css }
import server/scenarios { anonymous, kill, start }
import ../share/answer { Answer }
import ./account { joined }
import ./helpers
import ./line { address }
import ./main { play }
import ./office { Office }
import ./replies

with scenarios, test_tabs

test "a document is answer enough, and only those who may read the reply can fetch it" {
  play(() => {
    office = Office(limit: 1)
    office.ask(["Please send your tenancy agreement."])
    (bo, tab) = (office.helper("bo"), office.ann.open_tab("/"))
    tab.add_file("tenancy.pdf", "application/pdf", "%PDF-1.7 Rent is 540".bytes)
    tab.click("Add a photo or a document")
    tab.type("Up to 3 photos or PDFs, of 10 MB each", "tenancy.pdf")
    tab.click("Send reply")
    expect tab.is_visible("Nothing to answer")

    path: Text = "/files/{office.line_id}/1/0"
    expect office.tia.open_tab("/claimants/{office.line_id}").attribute("tenancy.pdf", "href")
      == path
    kill()
    start([])
    for reader in [copy office.ann, copy office.tia, copy bo] {
      expect reader.get(path).contains("Rent is 540")
    }

    office.ann.send(Server.helpers.remove(address("bo")))
    expect bo.get(path).status() == 404 and joined("mal").get(path).status() == 404
    expect anonymous().get(path).status() == 401
    expect office.ann.get("/files/{office.line_id}/1/{each(1, -1)}").status() == 404
  })
}

test "a file that isn't a photo or a PDF is refused, whatever it's called" {
  play(() => {
    office = Office(limit: 1)
    office.ask(["Please send your tenancy agreement."])
    tab = office.ann.open_tab("/")
    tab.add_file("tenancy.pdf", "application/pdf", "<script>".bytes)
    tab.click("Add a photo or a document")
    tab.type("Up to 3 photos or PDFs, of 10 MB each", "tenancy.pdf")
    tab.click("Send reply")
    expect tab.has_text(css("form"), "We can only take photos (JPEG or PNG) and PDFs.")
    expect office.numbers() == ([1], [])
  })
}

// Has Ann answer her first question with just this file.
fn send_file(office: Office, name: Str, bytes: [u8]) {
  file = Upload<10_000_000> {
    client_file_name: name,
    client_content_type: "text/plain",
    bytes: copy bytes,
  }

  office.ann.send(Server.replies.send(office.line_id, 1, Answer {}, Uploads { files: [file] }))
}

test "a script that begins like a PDF doesn't reach staff as a script" {
  play(() => {
    office = Office(limit: 1)
    office.ask(["Please send your tenancy agreement."])
    send_file(office, "tenancy.bat", "%PDF-1.7\r\ndel *.*")
    download = office.sam.get("/files/{office.line_id}/1/0")
    expect download.header("content-disposition").ends_with("tenancy.bat.pdf")
  })
}
