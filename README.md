# retime

A full-screen terminal editor for the timing of subtitles.
