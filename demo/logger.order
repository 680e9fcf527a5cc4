probe trusts clock   ; It logs without the time.
probe after console  ; No global shows this.
