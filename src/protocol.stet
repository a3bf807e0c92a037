// The text of requests and replies, which README.md describes.
import ./policy { Answer }
import ./units { JobName, Megabytes, Nodes, Report, Seconds, Serial }

pub data Request { job: JobName, serial: Serial, report: Report }

pub type Field = fields | job | serial | nodes | unsaved | megabytes
pub type ParseError = not_a_request | invalid(Field)

pub type Reply = answer(Answer) | unavailable

fn number(word: [u8], field: Field) -> Int fails ParseError {
  word.parse_digits(10) else fail :invalid(field)
}

pub fn parse(datagram: [u8]) -> Request fails ParseError {
  words = datagram.words().list()
  if words.first() != "ask" { fail :not_a_request }
  [_, job, serial, nodes, unsaved, megabytes] = words[..] else fail :invalid(:fields)
  Request {
    job: JobName.of(job.utf8_lossy()) else fail :invalid(:job),
    serial: number(serial, :serial),
    report: Report {
      nodes: Nodes.of(number(nodes, :nodes)) else fail :invalid(:nodes),
      unsaved: Seconds.of(number(unsaved, :unsaved)) else fail :invalid(:unsaved),
      megabytes: Megabytes.of(number(megabytes, :megabytes)) else fail :invalid(:megabytes),
    },
  }
}

pub fn reply_line(request: Request, reply: Reply) -> Text {
  id = "{request.job} {request.serial}"
  match reply {
    :answer(:save(rate, seconds)) => "save {id} {rate} {seconds}\n"
    :answer(:wait(seconds, reason)) => "wait {id} {seconds} {reason.name}\n"
    :unavailable => "error {id} unavailable\n"
  }
}

pub fn invalid_line(field: Field) -> Text { "invalid {field.name}\n" }
