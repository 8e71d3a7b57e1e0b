// A channel as it would be after one change. Only claims use these.
part of channel

pub fn Channel.with_target(self, target: HalfDb) -> Channel { Channel { ..self, target } }

pub fn Channel.with_switches(self, wants_power: Bool, is_button_on: Bool) -> Channel {
  Channel { ..self, wants_power, is_button_on }
}

pub fn Channel.after_sending(self, command: Command) -> Channel {
  var channel = self
  channel.record_leaving(command)
  channel
}

pub fn Channel.after_noticing(self) -> Channel {
  var channel = self
  channel.notice_button()
  channel
}

pub fn Channel.after_forgetting(self) -> Channel {
  var channel = self
  channel.forget()
  channel
}
