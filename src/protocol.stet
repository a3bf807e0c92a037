// The text of requests and replies, which README.md describes.
import ./state { Reply }
import ./units { JobName, Length, Megabytes, Nodes, Report, Seconds, Serial, UnixTime }

pub type Command = ask(Report) | more(seconds: Length) | done
pub data Request { job: JobName, serial: Serial, command: Command }

pub type Field = fields | job | serial | nodes | unsaved | megabytes | next_pause | ends | seconds
pub type ParseError = not_a_request | invalid(Field)

fn number(word: [u8], field: Field) -> Int fails ParseError {
  word.parse_digits(10) else fail :invalid(field)
}

fn parse_report(nodes: [u8], unsaved: [u8], megabytes: [u8], next_pause: [u8] = "0") -> Report
    fails ParseError {
  Report {
    nodes: Nodes.of(number(nodes, :nodes)) else fail :invalid(:nodes),
    unsaved: Seconds.of(number(unsaved, :unsaved)) else fail :invalid(:unsaved),
    megabytes: Megabytes.of(number(megabytes, :megabytes)) else fail :invalid(:megabytes),
    next_pause: Seconds.of(number(next_pause, :next_pause)) else fail :invalid(:next_pause),
  }
}

pub fn parse(datagram: [u8]) -> Request fails ParseError {
  words = datagram.words().list()
  command: Command = match words[..] {
    ["ask", _, _, nodes, unsaved, megabytes] => :ask(parse_report(nodes, unsaved, megabytes))
    ["ask", _, _, nodes, unsaved, megabytes, next_pause] =>
      :ask(parse_report(nodes, unsaved, megabytes, next_pause))
    ["ask", _, _, nodes, unsaved, megabytes, next_pause, ends] => :ask(Report {
      ..parse_report(nodes, unsaved, megabytes, next_pause),
      ends: UnixTime.of(number(ends, :ends)) else fail :invalid(:ends),
    })
    ["more", _, _, seconds] =>
      :more(Length.of(number(seconds, :seconds)) else fail :invalid(:seconds))
    ["done", _, _] => :done
    ["ask", ..] | ["more", ..] | ["done", ..] => fail :invalid(:fields)
    else => fail :not_a_request
  }

  job = JobName.of(words[1].utf8_lossy()) else fail :invalid(:job)
  Request { job, serial: number(words[2], :serial), command }
}

pub fn reply_line(request: Request, reply: Reply) -> Text {
  id = "{request.job} {request.serial}"
  match reply {
    :answer(:save(rate, seconds)) => "save {id} {rate} {seconds}\n"
    :answer(:wait(seconds, reason)) => "wait {id} {seconds} {reason.name}\n"
    :answer(:warn(seconds, reason, deadline)) => {
      suffix = if deadline.cutoff is :limit { " limit" } else { "" }
      "warn {id} {seconds} {reason.name} {deadline.left}{suffix}\n"
    }
    :stale(latest) => "stale {id} {latest}\n"
    :ok => "ok {id}\n"
    :full => "error {id} full\n"
    :unavailable => "error {id} unavailable\n"
  }
}

pub fn invalid_line(field: Field) -> Text { "invalid {field.name}\n" }
