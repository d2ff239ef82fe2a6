# Choir Parts in New Keys

A TCP server that transposes choral parts, and marks the bars that strain each voice.
