// The terms that claims use to speak of message.stet. They deliberately call none of its code.

part of message

pub spec fn Message.is_from(self, call: Call) -> Bool {
  match self {
    :cq(cq) => cq.from == call
    :directed(message) => message.from == call
  }
}
