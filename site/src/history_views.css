.history p { margin: 0 }
.note { font-style: italic; overflow-wrap: anywhere }
.note::before { content: "“" }
.note::after { content: "”" }
