# preamp

A driver for microphone preamplifiers that changes gain without a thump. SPEC.md describes it.
