// A driver that changes the gain of microphone preamplifiers without a thump.

pub module
