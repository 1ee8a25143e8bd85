; Yields every completion of a sudoku. The input is its 81 cells, with 0 for a blank.

.input 81
.memory grid    81
.memory rows    9               ; Bit d of each of these says that digit d is taken.
.memory columns 9
.memory boxes   9

; Enter the clues, and fail if two of them clash.
clue:   load  r7, [grid + r1]
        beq   r7, 0, blank
        call  r15, free
        shr   r6, r5, r7
        and   r6, r6, 1
        beq   r6, 0, reject
        call  r15, place
blank:  add   r1, r1, 1
        blt   r1, 81, clue

; Find the blank with the fewest free digits. r8 is that cell, and r9 is its count.
search: set   r1, 0
        set   r9, 10
scan:   load  r7, [grid + r1]
        bne   r7, 0, skip
        call  r15, free
        popcount r6, r5
        bge   r6, r9, skip
        set   r8, r1
        set   r9, r6
        ble   r9, 1, found
skip:   add   r1, r1, 1
        blt   r1, 81, scan
        blt   r9, 10, found
        yield r1, [grid]        ; No blank is left, and r1 is 81.

found:  set   r1, r8
        call  r15, free
digit:  beq   r5, 0, reject
        ctz   r7, r5
        and   r5, r5, r5 - 1
        choose digit            ; Try the lowest digit, and come back for the rest.
        call  r15, place
        jump  search

reject: fail

; For the cell in r1, puts its row, column and box in r2 to r4, and its free digits in r5.
free:   div   r2, r1, 9
        rem   r3, r1, 9
        rem   r6, r2, 3
        div   r4, r3, 3
        add   r4, r4, r2
        sub   r4, r4, r6
        load  r5, [rows + r2]
        load  r6, [columns + r3]
        or    r5, r5, r6
        load  r6, [boxes + r4]
        or    r5, r5, r6
        xor   r5, r5, 0x3fe
        return r15

; Puts the digit in r7 in the cell that `free` was last given.
place:  store r7, [grid + r1]
        set   r6, 1
        shl   r7, r6, r7
        load  r6, [rows + r2]
        or    r6, r6, r7
        store r6, [rows + r2]
        load  r6, [columns + r3]
        or    r6, r6, r7
        store r6, [columns + r3]
        load  r6, [boxes + r4]
        or    r6, r6, r7
        store r6, [boxes + r4]
        return r15
