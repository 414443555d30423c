// An upload is the bare file, and never a form that holds it.
import server/scenarios { Reply, count_files_containing }
import ../samples { numbers }
import ./salon { Salon, expect_trusted, open_salon, program_with_key, upload, with_server }

fn Salon.upload_as(self, content_type: Str, body: [u8]) -> Reply {
  upload(@program.with_header("content-type", content_type), body)
}

fn expect_refused_as_form(reply: Reply) {
  expect reply.status() == 415 and reply.text_at("error") == "form_upload"
  expect reply.text_at("message").contains("bare file")
}

test "a backup that's sent as a form is refused, and the bare file is taken" with scenarios {
  file = numbers(1, 1_000)
  heading = "--x\r\nContent-Disposition: form-data; name=\"file\"; filename=\"backup\"\r\n\r\n"
  form = concat([heading, file, "\r\n--x--\r\n"])
  content_type = each("multipart/form-data; boundary=x", "Multipart/Form-Data; boundary=x")
  with_server(() => {
    salon = open_salon()
    expect_refused_as_form(salon.upload_as(content_type, form))
    expect salon.listed().int_at("uploads.size") == 0
    expect count_files_containing("form-data; name") == 0
    salon.expect_status("no_backup_yet", 0)

    // This is the type that `curl --data-binary` gives.
    id = expect_trusted(salon.upload_as("application/x-www-form-urlencoded", file))
    expect salon.file(id).bytes() == file

    _ = program_with_key(salon.tess, salon.path, "next program")
    expect salon.upload_as(content_type, form).status() == 401
  })
}

table MediaType | text: Str {
  form          | "multipart/form-data"
  longer        | "multipart/form-data2"
  shorter       | "multipart/form"
  mixed         | "multipart/mixed"
  urlencoded    | "application/x-www-form-urlencoded"
  json          | "application/json"
  zip           | "application/zip"
  malformed     | "backup"
}

test "just a form's content type is refused, however it's written, and any other is stored whole" (
  capitals: u32,
  body: List<u8>,
) with scenarios {
  with_server(() => {
    salon = open_salon()
    for media_type in MediaType.all {
      text = media_type.text
      spelling = List.filled_by(text.size, at => {
        if (capitals >> (at % 32)) & 1 == 1 {
          text[at..at + 1].upper_ascii()
        } else {
          text[at..at + 1]
        }
      })

      for parameters in ["", ";", "; boundary=x", " \t;charset=utf-8", "; a=multipart/form-data"] {
        reply = salon.upload_as(spelling.join("") + parameters, body)
        if media_type is :form {
          expect_refused_as_form(reply)
        } else {
          expect reply.status() == 201 and salon.file(reply.text_at("id")).bytes() == body
        }
      }
    }
  })
}
