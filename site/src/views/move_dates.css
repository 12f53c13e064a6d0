button { justify-self: start }
