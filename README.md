# hush

Wraps a scheduled command, and prints something only when its trouble is new, has changed, has lasted too long or has cleared.
