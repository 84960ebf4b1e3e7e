# Any two of these four make a quorum, so two pairs could ratify opposite things.
chapter alps:   baltic | coast | delta
chapter baltic: alps | coast | delta
chapter coast:  alps | baltic | delta
chapter delta:  alps | baltic | coast
