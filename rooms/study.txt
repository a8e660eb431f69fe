
                                                      +----------+----------+
      # ##                                            |::::::::::|::::::::::|
     ######                                           |::::::::::|::::::::::|
   ================                                   |::::::::::|::::::::::|
                                 # #                  |::::::::::|::::::::::|
                                #####                 +----------+----------+
                          ==================          |::::::::::|::::::::::|
                                                      |::::::::::|::::::::::|
   ##                                                 |::::::::::|::::::::::|
  ####            !                                   |::::::::::|::::::::::|
 ==========       !                                   +----------+----------+
                  !                                 ===========================
                  !      =============
                  !
                  !                           !
               @  !                           !
            ▜███████▛                         !
             ▜█████▛                          !               ##
      ======================                  !              #####
        ==              ==                    !           ==============
================================================================================
