; Yields every way to place n queens so that none attacks another, as each row's column.
; The input is n, from 1 to 32.

.const max_size 32
.input 1
.memory size    1
.memory queens  max_size
.memory columns max_size        ; These three are nonzero where a queen attacks.
.memory rising  2 * max_size
.memory falling 2 * max_size

        load  r1, [size]        ; r2 is the row.
row:    pick  r3, r0, r1        ; Each column in turn.
        load  r4, [columns + r3]
        bne   r4, 0, reject
        load  r4, [rising + r2 + r3]
        bne   r4, 0, reject
        sub   r5, r2, r3
        load  r4, [falling + max_size + r5]
        bne   r4, 0, reject

        store r1, [columns + r3]  ; Nothing ever clears these. A failure does.
        store r1, [rising + r2 + r3]
        store r1, [falling + max_size + r5]
        store r3, [queens + r2]
        add   r2, r2, 1
        blt   r2, r1, row
        yield r1, [queens]

reject: fail
