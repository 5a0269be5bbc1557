.board { position: relative; container-type: inline-size; user-select: none }
