.board { position: relative; isolation: isolate; container-type: inline-size; user-select: none }
