# retrace

Replays a trace of file calls on simulated storage devices.
