; Shares a week of night shifts among four people, by branch and bound. Nobody works two nights in
; a row, or more than two in all. The input is how much each person minds each night, from 0 up,
; with a row for each night.
;
; Each roster that it yields is cheaper than the one before, and has its true total in r2. It never
; yields one whose total is 2^63 - 1 or more, so a cost of 2^63 - 1 rules a shift out. The cost to
; beat is on the scoreboard, since a failure would erase it anywhere else.

.const nights 7
.const people 4
.input nights * people
.memory costs  nights * people
.memory roster nights
.memory worked people
.scoreboard best 1

        set   r4, 0x7fffffffffffffff
        store_score r4, [best]
        set   r5, -1            ; r1 is the night, and r5 is who worked the one before.

night:  pick  r3, r0, people
        beq   r3, r5, reject
        load  r4, [worked + r3]
        bge   r4, 2, reject
        add   r4, r4, 1
        store r4, [worked + r3]

        mul   r4, r1, people
        load  r4, [costs + r4 + r3]
        or    r6, r2, r4
        add   r2, r2, r4
        bge   r2, 0, fits
        bge   r6, 0, reject     ; The sum is negative and neither part was, so it passed 2^63 - 1.
fits:   load_score r4, [best]
        bge   r2, r4, reject

        store r3, [roster + r1]
        set   r5, r3
        add   r1, r1, 1
        blt   r1, nights, night
        store_score r2, [best]
        yield r1, [roster]

reject: fail
